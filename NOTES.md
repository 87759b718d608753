# Notes

## Open questions about the spec
None.

## Rules that must always hold
1. My file arrives byte for byte, even if it contains most of a boundary. Only a refusal or a skip
   cuts it short.
2. Content that's within the limits reaches the server in the push that brought it, unless it might
   still be a boundary.
3. For the same skips, what's delivered and which problem is reported don't depend on how the body
   was cut into chunks, or on pauses. Nothing is delivered during a pause, and nothing is lost or
   repeated after it.
4. Nothing more of a skipped part is delivered, and the other parts arrive as they would have.
5. A body that ends before its closing boundary is reported as incomplete, and a part that was cut
   off is never reported as ended.
6. If my form is accepted, nothing that was ignored before its first boundary had that boundary in
   it.
7. A suggested file name never includes a directory, and never ends in a dot or a space. A shortened
   one either ends in the extension that it had or has no dot at all.
8. My server is never given more parts than I allowed, more of a part than its limit, a file name
   that's longer than my limit, or anything from beyond the body's limit.
9. A form that's within my limits arrives just as it would with none. The limit on file names
   changes only the names that don't fit it: my server gets the same parts, the same content and the
   same refusals.
10. My server is never given a part that's marked as base64 or quoted-printable.
11. No upload can crash the server, hang it or fill its memory.
12. A file that the small caller leaves under its final name is whole, and came from an accepted
    form. Whatever a client sends, a line of its output that begins with `saved`, a space and a
    digit names such a file, which that run saved.

## Other rules
These are the ones that neither SPEC.md nor README.md gives.

**Boundaries**
- A boundary string can't be empty or have a CR or LF.
- Lines end in CR LF. Inside a part, a boundary after a lone LF is content.
- A boundary may have spaces or tabs after it, and may come straight after a part's blank line.
- `--BOUNDARYx` inside a part is content. A line that goes on from the boundary with a blank or with
  `--`, and then with other text, is refused with `bad_boundary_line`.
- A first boundary is damaged if it's in the middle of a line, or if the bytes after it would make
  it content inside a part. That includes a body whose lines all end in a lone LF. A body that ends
  while it could still be a good boundary is incomplete.
- The text that's ignored before the first boundary may be of any length, and takes time in
  proportion to its size. So does the text after the closing boundary's line, which is ignored too.
  That line needs no line break.
- Bytes that were being held back when a body ends early are never delivered.

**Headers**
- Only `multipart/form-data` is accepted.
- Each part needs a Content-Disposition of `form-data` with a `name`.
- A repeated Content-Disposition, Content-Type, `boundary`, `name`, `filename` or `filename*` is
  refused. So is a header with a zero byte or a lone CR or LF, or whose name begins with `--`.
- A header may be folded over several lines.
- In quotes, `\"` and `\\` are escapes, unless the header only makes sense without them. Any other
  backslash is kept, and so is the `%22` that a browser writes for a quote.

**The server's limits**
- A bad limit is reported before anything that's wrong with the request's Content-Type.
- A part that's too large is refused by the push that makes it certain. Bytes that might still be a
  boundary count only once they prove to be content, and if the body ends first, it's incomplete.
- After a pause at a part's last allowed bytes, the refusal waits for a push that isn't empty.
- The first part too many is refused in place of its beginning, once its headers are whole and good.
- With a body limit of N, the first N bytes give just the events and refusals that they would
  without it. The next byte is refused unread, even if the form has closed, and pauses before it are
  still obeyed. Bytes that are pushed again after a pause count once.

**File names**
- A part is a file if it has a `filename` of any kind. A `filename*` that isn't in UTF-8 is passed
  over.
- Only what follows the last `/` or `\` is kept. Colons, control characters, Unicode's line and
  paragraph separators, marks that change the direction of text and a few private-use characters
  become `_`, and bytes that aren't UTF-8 become U+FFFD. Dots and spaces at the end are dropped. If
  nothing is left, the file has no name.

**The small caller**
- It skips a file that has no name at its first content, and reports that. So an empty one isn't
  reported, and one with content is only too large for a limit of 0.
- A nested field is skipped at its beginning, so it's reported even if it's empty, and is never too
  large.
- Fields are printed as they arrive, and one that a refusal cuts off has no line break. The `saved`
  lines come after them, in the form's order. If a file can't be saved, that's reported, and the
  others are saved.
- If its two streams go to one file, a report comes after all that was printed before it.
- After a refused or incomplete form, or a failed read of the body, the folder is as it was before,
  and no `saved` line is printed.
- A kill while an accepted form's files are being named leaves only some of them saved.
- It exits with 1 if the form was refused or incomplete, a file wasn't saved, a field was nested or
  its output couldn't be written. It exits with 2 for bad arguments, which include a bad or missing
  value, an unknown option and a limit that's given twice.
- Its last two arguments are always the folder and the Content-Type, even if they begin with `--`.

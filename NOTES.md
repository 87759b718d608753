# Notes

## Open questions about the spec
None.

## Rules that must always hold
1. My file arrives byte for byte, however the body is cut into chunks, and even if it contains most
   of a boundary. Only a refusal or a skip cuts it short.
2. Content that's within the limits reaches the server in the push that brought it, unless it might
   still be a boundary.
3. A suggested file name never includes a directory.
4. A body that ends before its closing boundary is reported as incomplete, and a part that was cut
   off is never reported as ended.
5. Nothing is delivered during a pause, and nothing is lost or repeated after it.
6. Nothing more of a skipped part is delivered, and the other parts arrive as they would have.
7. No upload can crash the server, hang it or fill its memory.
8. If my form is accepted, nothing that was ignored before its first boundary had that boundary in
   it, however the body was cut into chunks.
9. A file that the small caller leaves under its final name is whole, and came from an accepted
   form.
10. My server is never given more parts than I allowed, more of a part than its limit, or anything
    from beyond the body's limit.
11. A form that's within my limits arrives just as it would with none.
12. For the same skips, what's delivered and which problem is reported don't depend on how the body
    was cut into chunks, or on pauses.
13. No file name that my server is given is longer than my limit, and one that fits is just as it
    would be with no limit.
14. Shortening a name changes nothing else: my server gets the same parts, the same content and the
    same refusals.
15. A shortened name either ends in the extension that it had or has no dot at all, and never ends
    in a dot or a space.
16. My server is never given a part that's marked as base64 or quoted-printable.
17. Whatever a client sends, a line of the small caller's output that begins with `saved`, a space
    and a digit names a file that it saved.

## Other rules
**Boundaries**
- Lines end in CR LF. Inside a part, a boundary after a lone LF is content.
- The first place where the body has `--` and the boundary string must be its first boundary. If
  that's in the middle of a line, or the bytes after it would make it content inside a part, the
  form is refused with `damaged_first_boundary` and no events, by the push that makes it certain.
  That includes a body whose lines all end in a lone LF. A body that ends while that place could
  still be a good boundary is incomplete.
- A boundary may have spaces or tabs after it, and may come straight after a part's blank line.
- Other text before the first boundary is ignored, however long, at a cost in proportion to its
  size. So is text after the closing boundary's line, which needs no line break.
- A lone CR or LF after the closing `--` closes the form, as CR LF does, even in the middle of what
  was meant as a file.
- `--BOUNDARYx` inside a part is content. A line that goes on from the boundary with a blank or with
  `--`, and then with other text, is refused with `bad_boundary_line`.
- `--BOUNDARY--text` ends the part before the form is refused, so a `part_end` is final only once
  `finish` succeeds.
- A boundary string can't be empty or have a CR or LF.
- Bytes that were being held back when a body ends early are never delivered.
- During a pause the server keeps the rest of the chunk, and pushes it again to resume.

**Headers**
- Only `multipart/form-data` is accepted. A nested multipart body is one part's content.
- Each part needs a Content-Disposition of `form-data` with a `name`.
- A repeated Content-Disposition, Content-Type, `boundary`, `name`, `filename` or `filename*` is
  refused. So is a header with a zero byte or a lone CR or LF, or whose name begins with `--`.
- A header may be folded over several lines.
- In quotes, `\"` and `\\` are escapes, unless the header only makes sense without them. So `\\` in
  a quoted name is one backslash. Any other backslash is kept, and so is the `%22` that a browser
  writes for a quote.
- After a refusal nothing more is delivered, but the parts before it already have been.
- A problem keeps its number in C.

**The server's limits**
- A bad limit is reported before anything that's wrong with the request's Content-Type.
- A part that's too large is refused by the push that makes it certain. Bytes that might still be a
  boundary count only once they prove to be content, and if the body ends first, it's incomplete.
- The problem says file or field by what the part is, whichever limit applied.
- After a pause at a part's last allowed bytes, the refusal waits for a push that isn't empty.
- The first part too many is refused in place of its beginning, once its headers are whole and good.
- With a body limit of N, the first N bytes give just the events and refusals that they would
  without it. The next byte is refused unread, even if the form has closed, and pauses before it are
  still obeyed. Bytes that are pushed again after a pause count once.

**File names**
- A part is a file if it has a `filename` of any kind. A `filename*` in UTF-8 wins over a plain one,
  and any other is passed over.
- Only what follows the last `/` or `\` is kept. Colons, control characters, Unicode's line and
  paragraph separators, marks that change the direction of text and a few private-use characters
  become `_`, and bytes that aren't UTF-8 become U+FFFD. Dots and spaces at the end are dropped. If
  nothing is left, the file has no name.
- A cleaned name that has more bytes of UTF-8 than the server's limit is shortened. Its extension is
  its last dot and all that follows, if that's at most 16 bytes and the dot isn't its first
  character. If that fits with the first character, it's kept, after the longest beginning that fits
  with it. Otherwise the name is cut to its longest beginning that fits, the dots and spaces at the
  end of that are dropped, and then every dot that's left becomes `_`.
- A cut never splits a code point. If it leaves nothing, the file has no name.

**The small caller**
- It saves a file as `N-name`, and never replaces one. It skips one that has no name, and reports
  that unless the file is empty.
- It always limits a file name to 234 bytes, which leaves room in 255 for any `N-`.
- Fields are printed as they arrive. Files get their names only once the whole form is accepted,
  and the `saved` lines come then, in the form's order. If one can't be saved, that's reported, and
  the others are saved.
- If its two streams go to one file, a report comes after all that was printed before it. A field
  that a refusal cuts off has no line break.
- After a refused or incomplete form, or a failed read of the body, the folder is as it was before,
  and no `saved` line is printed.
- A kill may leave working files, which don't hinder a later run. A kill while an accepted form's
  files are being named leaves only some of them saved.
- A nested field is skipped at its beginning, so it's reported even if it's empty, and is never too
  large.
- It exits with 1 if the form was refused or incomplete, a file wasn't saved or a field was nested,
  and 2 for bad arguments. Those include a bad or missing value, an unknown option and a limit
  that's given twice.
- Its last two arguments are always the folder and the Content-Type, even if they begin with `--`.
- A form over a limit is refused like any other. A file with no name is skipped at its first
  content, so it's only too large for a limit of 0.

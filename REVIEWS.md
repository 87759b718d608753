# Reviews

## 2027-01-06, at d2de988
No bug was found.

### What was tried
All of it ran against the release's C library or the small caller.
- About 120,000 forms built from known answers, with near-boundaries, odd file names, part, content
  and name limits, chunks, pauses and skips. Each was then damaged or cut at random, and sent whole
  and in pieces with body and header limits. Every answer was right, or the same both ways.
- Every Unicode character in a file name, broken UTF-8, and odd quoting, folding and `filename*`.
- Hostile headers of 20 MB, and 20 MB of near-boundaries with boundaries of up to 1 MB. The slowest
  took 1.2 s.
- A form inside a form, split from the outer callback, on four threads, with chunks next to
  unreadable pages. Running out of memory in `upload_TRY`, at each heap limit up to 6,000 bytes.
- The small caller with a cut body, a second run, a link at the final name, failed writes, a full
  standard output, 5,000 files, and a file limit that falls on its pause.

### For the owner to decide
Each of these follows README.md or NOTES.md, and could still hurt a user. The boundary is `B`.
1. **Shortening can give a file a dangerous extension.** With a limit of 9,
   `shell.php.abcdefghijklmnop` becomes `shell.php`, and `.htaccess.abcdefghijklmnop` becomes
   `.htaccess`. With 10 the first is `shell.php.`, which passes a check for `.php` and which Windows
   saves as `shell.php`. A filter in front of the server sees only the long name. The small caller
   saves 230 `a` and `.phpabcdefghijklmnop` as a `.php` file.
2. **A damaged form can be accepted with parts missing.**
   - If a boundary between two parts has a lone LF before or after it, the second part and its
     headers arrive as content of the first.
   - A first boundary that has lost a byte, as in `-B`, drops the first part.
   - A file with the content `one\r\n--B--\ntwo` arrives as `one`, and the rest is ignored.
3. **Nothing is decoded.** A part with `Content-Transfer-Encoding: base64` is delivered as it was
   sent, and the server can't see that header.
4. **The client can choose a larger limit.** With a field limit of 1, a field of 9 bytes is accepted
   if its name has a limit of 9, though that may have been meant for a file.
5. **`\\` changes a field's name.** A browser's `name="a\\b"` arrives as `a\b`, and so misses a limit
   that's set for `a\\b`.
6. **Some real file names are lost.** `filename*=ISO-8859-1''caf%E9.txt` alone gives a file with no
   name, as do `filename*0="a"; filename*1="b"` and `予定表` in Shift JIS, whose last byte is a
   backslash. The small caller reports a file with no name, and doesn't save it.
7. **`INT64_MAX` as `max_header_bytes` aborts the process,** though every other limit allows it.
8. **A field can forge the small caller's output.** The value `x\nsaved 1-b` prints a `saved` line
   for a file that doesn't exist. Terminal escapes are printed as they are, too.
9. **The small caller numbers from 1 in each run.** A second upload of `a` to the same folder is
   reported as `1-a: File exists`, and isn't saved.

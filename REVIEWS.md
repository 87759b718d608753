# Reviews

## 2027-01-06, at d2de988
No bug was found.

### What was tried
All of it ran against the release's C library or the small caller.
- About 120,000 forms built from known answers, with near-boundaries, odd file names, part, content
  and name limits, chunks, pauses and skips. Each was then damaged or cut at random, and sent whole
  and in pieces with body and header limits. Every answer was right, or the same both ways.
- Every Unicode character in a file name, broken UTF-8, and odd quoting, folding and `filename*`.
- Hostile headers of 20 MB, and 20 MB of near-boundaries with boundaries of up to 1 MB. The slowest
  took 1.2 s.
- A form inside a form, split from the outer callback, on four threads, with chunks next to
  unreadable pages. Running out of memory in `upload_TRY`, at each heap limit up to 6,000 bytes.
- The small caller with a cut body, a second run, a link at the final name, failed writes, a full
  standard output, 5,000 files, and a file limit that falls on its pause.

### For the owner to decide
Each of these follows README.md or NOTES.md, and could still hurt a user. The boundary is `B`.
1. **Shortening can give a file a dangerous extension.** With a limit of 9,
   `shell.php.abcdefghijklmnop` becomes `shell.php`, and `.htaccess.abcdefghijklmnop` becomes
   `.htaccess`. With 10 the first is `shell.php.`, which passes a check for `.php` and which Windows
   saves as `shell.php`. A filter in front of the server sees only the long name. The small caller
   saves 230 `a` and `.phpabcdefghijklmnop` as a `.php` file.
2. **A damaged form can be accepted with parts missing.**
   - If a boundary between two parts has a lone LF before or after it, the second part and its
     headers arrive as content of the first.
   - A first boundary that has lost a byte, as in `-B`, drops the first part.
   - A file with the content `one\r\n--B--\ntwo` arrives as `one`, and the rest is ignored.
3. **Nothing is decoded.** A part with `Content-Transfer-Encoding: base64` is delivered as it was
   sent, and the server can't see that header.
4. **The client can choose a larger limit.** With a field limit of 1, a field of 9 bytes is accepted
   if its name has a limit of 9, though that may have been meant for a file.
5. **`\\` changes a field's name.** A browser's `name="a\\b"` arrives as `a\b`, and so misses a limit
   that's set for `a\\b`.
6. **Some real file names are lost.** `filename*=ISO-8859-1''caf%E9.txt` alone gives a file with no
   name, as do `filename*0="a"; filename*1="b"` and `予定表` in Shift JIS, whose last byte is a
   backslash. The small caller reports a file with no name, and doesn't save it.
7. **`INT64_MAX` as `max_header_bytes` aborts the process,** though every other limit allows it.
8. **A field can forge the small caller's output.** The value `x\nsaved 1-b` prints a `saved` line
   for a file that doesn't exist. Terminal escapes are printed as they are, too.
9. **The small caller numbers from 1 in each run.** A second upload of `a` to the same folder is
   reported as `1-a: File exists`, and isn't saved.

## 2027-01-06, a second review, at fb1f0ff
No bug was found. The first gap below comes closest.

### What was tried
All of it ran against the release's C library or the small caller.
- About 560,000 part headers and 45,000 request types, against a separate reader. They included
  every one-byte change to five samples. The only difference was that `{` and `}` are allowed in the
  name of a header or a parameter, as in MIME.
- About 340,000 pairs of a file name and a limit, against the rule in NOTES.md. The names mixed dots,
  spaces, emoji and characters whose size changes in cleaning. All agreed.
- 6,000 forms from Python's requests and Werkzeug, curl's rarer options, and Go's `FormatMediaType`.
- Other hosts: C++, C99, static and shared builds, a splitter moved to a new address and thread for
  each byte, coroutines that switch in the callback, an 8 KiB stack and null empty chunks.
- One chunk of 5 GiB, and one of a million parts with a pause at every event, which took 0.8 s.
- 30,000 whole, cut and damaged requests with limits, pauses and skips, under valgrind. There was no
  leak or bad read.
- The small caller and C tests from before the last ticket, which still build, and the tests pass.
  Small parts and 1-byte chunks are as fast as they were then.
- The small caller with its opens, reads, writes, closes, syncs, links and unlinks failing in turn,
  closed standard streams, too few descriptors, its folder replaced or emptied during a form, and
  eight runs racing for the same names. Every saved file was right, and every loss exited with a
  failure.

### For the owner to decide
These add to the list above. None breaks SPEC.md, README.md or NOTES.md.

10. **An older server that fills in `upload_Limits` a field at a time can get a stray name limit.**
    One that takes the struct from `malloc`, and sets all five fields that it had at e92f2d8, builds
    today with no warning. With reused memory that I had filled with the number 1, `holiday.jpeg`
    arrived as `h`. The older library gave `holiday.jpeg`. TICKET.md says that such a server keeps
    its answers. README.md now asks for an initializer, but then it only showed one.
11. **curl's several files in one field aren't seen as files.** `curl -F f=@a.txt,b.txt` sends a
    nested `multipart/mixed` part, which arrives as a field, so even `--max-file 0` accepts it. The
    small caller prints it, saves neither file, gives no warning and exits with 0.
12. **`filename*` hides the plain name, even when it's empty.** `filename=a.txt; filename*=UTF-8''`
    is a file with no name. `filename="photo.jpg"; filename*=UTF-8''shell.php` is `shell.php`, though
    a filter in front of the server may have read only `photo.jpg`.
13. **A field named by `name*` has the whole form refused.** Go's `mime.FormatMediaType` writes the
    name `café` as `name*=utf-8''caf%C3%A9`, which is `bad_disposition`.
14. **No limit covers the boundary string, which costs ten times its size in memory.** A thousand
    splitters with 64 KiB boundaries held 630 MiB before any body, with `max_header_bytes` at 100.
    Only the server's own limit on request headers bounds that.
15. **Two forms in one body are accepted as the first alone.** The second is text after the closing
    boundary, and the server can't tell that anything was ignored.
16. **The small caller never syncs its folder.** A trace shows the content synced, but not the new
    name, before `saved` and exit 0. So a power cut could lose a saved file. No cut was tried.

# upload

A library for C servers that splits a `multipart/form-data` upload into fields and files as it
arrives. The server keeps the sockets and writes the files. It pushes each chunk of the body, and is
called back with field names, cleaned file names and content. Content isn't copied or kept, apart
from the few bytes at the end of a chunk that might be the start of a boundary.

## Build it and try it
```sh
stet release upload.stet --lib c -o out
cc -O2 -iquote out hosts/c/save_upload.c out/upload_rt.c out/libupload.a -pthread -o out/save_upload

mkdir -p tmp/uploads
printf '%s\r\n' '--xyz' 'Content-Disposition: form-data; name="title"' '' 'Holiday' \
  '--xyz' 'Content-Disposition: form-data; name="f"; filename="../../notes.txt"' '' 'Sunny.' \
  '--xyz--' | out/save_upload tmp/uploads 'multipart/form-data; boundary=xyz'
```
That prints `title = Holiday` and `saved 1-notes.txt`.

This small caller gives a file its `N-name` only once the whole form is accepted. Until then it
keeps working files in the same folder, whose names begin with `.partial.`. A kill may leave some.
They don't hinder a later run, and you can delete them when no run is using the folder. The folder's
file system has to have hard links. Each file is synced to disk before it's named, which took about
a millisecond for a small one.

## Call it
Start from [hosts/c/save_upload.c](hosts/c/save_upload.c), which saves files, skips parts and pauses
for its disk. The build writes out/upload.h, which documents each type and function.

| Call | When |
|-|-|
| `upload_Splitter_new(content_type, max_header_bytes)` | Once for each request. `upload_default_max_header_bytes` is 16 KiB for each part. |
| `upload_Splitter_push(&splitter, chunk, on_event, context)` | For each chunk, of any size. |
| `upload_Splitter_skip_part(&splitter)` | To drop the current part between pushes, as in a pause. |
| `upload_Splitter_finish(&splitter)` | After the last chunk. It fails with `upload_Problem_incomplete` if there was no closing boundary. |
| `upload_drop_Splitter(&splitter)` | To free it, at any point between calls. |
| `upload_describe(problem)` | For a problem's message. |

For each part, `on_event` gets `part_begin`, any number of `content` events, and `part_end`. It
answers with one of these:
- `upload_Reply_proceed`.
- `upload_Reply_skip`: nothing more of this part is delivered, not even its `part_end`.
- `upload_Reply_pause`: `push` returns now, and says how many bytes it `used`. Keep the rest of the
  chunk, and push it when you're ready. The event that you answered isn't repeated.

What the server has to do:
- Copy whatever it needs from an event before the callback returns. Strings have a size, and no
  zero byte after them.
- Discard a part that has no `part_end`, and keep the others only if `finish` succeeds.
- Treat a file name as a suggestion. It has no directory, but it may be very long, already taken,
  or special, as `.htaccess` and Windows' `NUL` are. A file may have content and no usable name.
- Limit the size of a body and the number of its parts, if it wants to. The library doesn't.
- Use a splitter on one thread at a time, and never from its own callback. Splitters share nothing.

Running out of memory aborts the process, unless the call is inside `upload_TRY` (out/upload_rt.h).
[NOTES.md](NOTES.md) says which bodies are refused, and how names are cleaned.

## Limits
- The first place where a body has `--` and its boundary string must be its first boundary, or the
  form is refused with `upload_Problem_damaged_first_boundary`. That keeps a byte order mark or a
  lone LF from losing the first part. It also refuses a valid body whose opening text quotes its own
  boundary.
- A lone CR or LF after the closing `--` closes the form. So a file that has such a line is cut
  there, later parts are ignored, and the form is accepted.
- A line `--BOUNDARY--text` ends the part before the form is refused, so a `part_end` is final only
  once `finish` succeeds.
- `\\` in a quoted name is one backslash, as Go means it. A browser means two.
- `max_header_bytes` has to be from 0 to 2^56. Any other value, such as `INT64_MAX`, aborts the
  process, outside `upload_TRY`.

## What's proved
[parse/body.stet](parse/body.stet) says what a whole body means, and [receipt.stet](receipt.stet)
says which event is due next. These hold for every body, with any chunks, pauses and skips, so long
as the server pushes the body in order and resumes with the bytes that weren't `used`:
- Parts begin in order, and none is left out, up to the first problem. Each is described from its
  own headers.
- A part's content reaches the callback byte for byte, and no `content` event is empty. A file
  stays whole however much of a boundary it has, if none of its lines begins with all of one.
- `part_end` comes only at the part's boundary, and after all of its content. So a part that's cut
  off never ends.
- When `push` returns, it has delivered every event for the bytes that it used, apart from content
  that might still be a boundary.
- Nothing more of a skipped part is delivered, and the other parts arrive as they would have. No
  part is skipped unless the server asks.
- Once the whole body has been used, `finish` succeeds if it has no problem, and only then. A
  refusal names the body's first problem. A body with no closing boundary is never accepted, and a
  good form that's cut off before that is reported as incomplete.
- If a form is accepted, the text that was ignored before its first boundary didn't have `--` and
  the boundary string in it. A form whose first boundary is damaged gives no events, and is refused
  by the push that makes that certain. No other opening text counts as damage.

These hold whatever the server pushes:
- A file name that the server is given is never empty, `.` or `..`, and has no slash, backslash,
  colon or zero byte.
- After the callback asks for a pause, that push makes no more calls, and reports the pause. A push
  that succeeds without a pause reports that it used the whole chunk.
- After a refusal nothing is delivered, and every later `push` and `finish` fails in the same way.
- No body makes the library panic. A push takes at most two steps of reading for each byte, and
  each step ends. That's no limit on its time, or on the callback's.
- The library holds back less than one boundary, and never gathers more than `max_header_bytes` of
  a part's headers. No call changes that limit.

Where the proofs stop:
- They take `read_boundary` and `read_part` as the meaning of headers, so a mistake in reading a
  header would pass them. They find where a part's headers are, but not whether they're good.
  `new` is proved to refuse only what `read_boundary` does.
- They note each event and reply in `deliver`. That it passes the event to the callback once and
  returns its reply unchanged, and that nothing else calls the callback, is only tested. So what's
  proved of pauses and skips depends on that too.
- They're about the Stet source, and assume that memory doesn't run out and that the server does
  its part, as listed above.

`stet prove --list-claims` lists the claims. So does a release's upload.h, for the exports. A plain
`stet build` proves nothing, so its header calls them all "not proved".

## What's checked at run time
That the numbers and cases that C passes in are in range: `max_header_bytes`, the callback's reply,
and the problem that's given to `describe`. A bad one aborts the process, outside `upload_TRY`.

## What's only tested
- Reading the boundary, the names and the types from headers, and which headers are refused. The
  tests have generated headers (tests/part_headers.tests), and forms that curl, Go and Node sent.
- That a good file name is kept, and which characters are replaced.
- That a real callback gets what the proofs say. Generated forms, whole, cut and damaged, are
  compared with what was sent, and with a plain version (tests/model.tests).
- The C interface and the small caller, which test/hosts.sh builds and runs. It needs cc with its
  sanitizers, and python3. The caller is sent whole, cut and damaged forms, is killed as it waits
  for more, and shares its folder with other runs. No test cuts the power.
- Speed and memory. A 5 GiB file and a set of hostile bodies add less than 4 MiB to the process. On
  one core, with its input in cache, it read about 30 GB/s of a file in 64 KiB chunks, 1.5 million
  small fields a second, and 450 MB/s of content that's all near-boundaries. In 1-byte chunks, a
  64 KB boundary is about as fast as a usual one. It read opening text that's all near-boundaries at
  200 to 550 MB/s in 64 KiB chunks, and at about 60 in 1-byte ones, whatever the boundary's size.

# upload

This is a library for web servers that are written in C. It splits a `multipart/form-data` upload
into its fields and files as it arrives. Your server keeps the sockets and writes the files. It
pushes each chunk of the body, and the library calls it back with field names, cleaned file names
and content. Content isn't copied or kept, apart from the few bytes at the end of a chunk that might
be the start of a boundary.

The library is written in Stet, and its main rules are [proved](#whats-proved). The rest is
[only tested](#whats-only-tested).

## Call it from C
This whole program, [hosts/c/example.c](hosts/c/example.c), splits a form that comes in four chunks.
```c
#include "upload.h"

#include <stdio.h>
#include <string.h>

// A server would get these from a request. A chunk may end anywhere.
static const char *content_type = "multipart/form-data; boundary=xyz";
static const char *chunks[] = {
  "--xyz\r\nContent-Disposition: form-data; name=\"title\"\r\n\r\nHoli",
  "day\r\n--xyz\r\nContent-Disposition: form-data; name=\"diary\"; ",
  "filename=\"../../notes.txt\"\r\n\r\nSunny.\r\n--x",
  "yz--\r\n",
};

static upload_Bytes bytes_of(const char *text) {
  return (upload_Bytes){(const uint8_t *)text, strlen(text)};
}

static upload_Reply on_event(void *context, const upload_Event *event) {
  FILE *out = context;
  if (event->kind == upload_Event_part_begin) {
    const upload_Part *part = &event->part_begin;
    fwrite(part->name.data, 1, part->name.size, out);
    if (part->file_name.is_some) {
      fprintf(out, " (%.*s)", (int)part->file_name.value.size, part->file_name.value.data);
    }
    fputs(": ", out);
  } else if (event->kind == upload_Event_content) {
    fwrite(event->content.data, 1, event->content.size, out);
  } else if (event->kind == upload_Event_part_end) {
    fputs("\n", out);
  }
  return upload_Reply_proceed;
}

static int refuse(upload_Problem problem) {
  upload_Str message = upload_describe(problem);
  fprintf(stderr, "Refused: %.*s\n", (int)message.size, message.data);
  return 1;
}

int main(void) {
  upload_SplitterOrProblem made =
    upload_Splitter_new(bytes_of(content_type), upload_default_max_header_bytes);
  if (made.kind == upload_SplitterOrProblem_failed) return refuse(made.failed);

  for (size_t i = 0; i < sizeof chunks / sizeof *chunks; i++) {
    upload_ProgressOrProblem pushed =
      upload_Splitter_push(&made.ok, bytes_of(chunks[i]), on_event, stdout);
    if (pushed.kind == upload_ProgressOrProblem_failed) break;  // `finish` repeats the problem.
  }

  upload_NothingOrProblem finished = upload_Splitter_finish(&made.ok);
  upload_drop_Splitter(&made.ok);
  if (finished.kind == upload_NothingOrProblem_failed) return refuse(finished.failed);
  puts("The form is accepted.");
}
```
Build the library and run the program from the top of the project. The first command also checks the
proofs, so it takes about a minute the first time.
```sh
stet release upload.stet --lib c -o out
cc -O2 -iquote out hosts/c/example.c out/upload_rt.c out/libupload.a -pthread -o out/example
out/example
```
It prints the field, and then the file, whose name has lost its directory.
```text
title: Holiday
diary (notes.txt): Sunny.
The form is accepted.
```
[The small caller](#the-small-caller) is a longer example, which sets limits, saves files, skips
parts and pauses for its disk.

### The calls
The build writes out/upload.h, which documents each type and function.

| Call | What it does |
|-|-|
| `upload_Splitter_new(content_type, max_header_bytes)` | It makes a splitter for one request. `upload_default_max_header_bytes` allows each part 16 KiB of headers. |
| `upload_Splitter_with_limits(content_type, max_header_bytes, &limits)` | It does the same, and [sets limits](#set-limits). |
| `upload_Splitter_push(&splitter, chunk, on_event, context)` | It reads the next chunk, which may be of any size. |
| `upload_Splitter_skip_part(&splitter)` | It drops the current part. Call it between pushes, as in a pause. |
| `upload_Splitter_finish(&splitter)` | It accepts or refuses the form after the last chunk. It fails with `upload_Problem_incomplete` if there was no closing boundary, and more pushes would then carry on with the form. |
| `upload_drop_Splitter(&splitter)` | It frees the splitter, at any point between calls. |
| `upload_describe(problem)` | It returns a problem's message. A problem keeps its number in later versions. |

For each part, `on_event` gets `part_begin`, any number of `content` events, and `part_end`. No
`content` event is empty. The callback answers each event with one of these:
- `upload_Reply_proceed` carries on.
- `upload_Reply_skip` drops the rest of this part, and even its `part_end`.
- `upload_Reply_pause` has `push` return now, and say how many bytes it `used`. Keep the rest of the
  chunk, and push it when you're ready. The event that you answered isn't repeated. Without a pause,
  a push that succeeds uses the whole chunk.

### What the server has to do
- Copy whatever it needs from an event before the callback returns. Strings have a size, and no
  zero byte after them.
- Discard a part that has no `part_end`, and keep the others only if `finish` succeeds. Call that
  once `push` has used the whole body, or it may accept a form that the rest would have had refused.
- Treat a file name as a suggestion. It has no directory, but it may be already taken, or special,
  as `.htaccess` and Windows' `NUL` are. It may be very long, unless you
  [limit it](#shorten-file-names). A file may have content and no usable name.
- Look out for nested files. `curl -F f=@a.txt,b.txt` sends both files inside one field of type
  `multipart/mixed`, and the library doesn't split that. So check whether a field's `content_type`
  begins with `multipart/`, in any letter case, or its files will be taken for text.
- Set limits, if it wants any. With `new`, a body may be of any size and have any number of parts.
- Use a splitter on one thread at a time, and never from its own callback. Splitters share nothing.

Running out of memory aborts the process, unless the call is inside `upload_TRY` (out/upload_rt.h).
[NOTES.md](NOTES.md) says which bodies are refused, and how names are cleaned.

## Set limits
To limit an upload, make its splitter with `with_limits`. This example sets every kind of limit.
```c
upload_NamedLimit named[] = {
  {.name = {(const uint8_t *)"avatar", 6}, .max_bytes = 2000000},
  {.name = {(const uint8_t *)"video", 5}, .max_bytes = 2000000000},
};
upload_Limits limits = {
  .max_body_bytes = {.is_some = true, .value = 3000000000},
  .max_parts = {.is_some = true, .value = 20},
  .max_file_bytes = {.is_some = true, .value = 10000000},
  .max_field_bytes = {.is_some = true, .value = 4096},
  .named = {named, 2},
  .max_file_name_bytes = {.is_some = true, .value = 255},
};
upload_SplitterOrProblem made =
  upload_Splitter_with_limits(content_type, upload_default_max_header_bytes, &limits);
```
Leave out any that you don't want. Use an initializer that names its fields, as here, so that the
others are zero, including any that a later version adds. Exactly the limit is allowed, and it may
be from 0 to 2^63 - 1. A negative one, or a name that's listed twice, fails at once with
`upload_Problem_bad_limit`. The splitter keeps its own copy of the list and its names.

| Limit | What counts | `upload_Problem_…` |
|-|-|-|
| `max_body_bytes` | Every byte, even in a skipped part or after the closing boundary. | `body_too_large` |
| `max_parts` | Every part, even an empty or skipped one. | `too_many_parts` |
| `max_file_bytes` | The content of each file. | `file_too_large` |
| `max_field_bytes` | The content of each field. | `field_too_large` |
| `named` | The content of each part whose `name` is exactly those bytes. It replaces the file or field limit, whether it's larger or smaller. | One of those two, by what the part is. |
| `max_file_name_bytes` | Each cleaned file name, in UTF-8. | None. A longer name is [shortened](#shorten-file-names). |

A part that's too large delivers as many bytes as its limit allows, and never ends. Your reply to
the last of them is still obeyed, and a skipped part has no content limit. So to drop one large file
and keep the rest of the form, skip on those bytes or in their pause. Nothing says then whether more
is coming, so that also drops a file of exactly the limit.

The client chooses whether a part is a file. With the limits above, a field named `video` may have
2 GB too, so check `is_file` before you gather one in memory.

## Shorten file names
A name that fits `max_file_name_bytes` is unchanged, and so are field names and types. A longer one
keeps its extension if that fits with its first character, and as much before the extension as fits.
Otherwise it's cut to its longest beginning that fits, the dots and spaces at the end of that are
dropped, and then every dot that's left becomes `_`. The extension is the last dot and all that
follows, if that's at most 16 bytes and the dot isn't the first character.

| Name | Limit | The server is given |
|-|-|-|
| `holiday.jpeg` | 11 | `holida.jpeg` |
| `holiday.jpeg` | 5 | `holid` |
| `写真集.txt` | 12 | `写真.txt`, since a cut never splits a code point. |
| `写真集.txt` | 2 | A file with no name, since nothing fits. |
| `shell.php.abcdefghijklmnop` | 10 | `shell_php` |
| `my notes` | 3 | `my` |
| `..notes` | 2 | A file with no name, since nothing is left. |

A cut never gives a file a new extension, but two long names may become the same. Only the last
extension is protected: with a limit of 13, `shell.phpx.jpg` becomes `shell.php.jpg`.

## What may surprise you
- A boundary string may have up to 256 bytes, counted after its quotes and escapes are taken off.
  The standard allows 70. With a longer one, `new` and `with_limits` fail at once with
  `upload_Problem_bad_content_type`, though a bad limit is reported first.
- Nothing is decoded. A field or file that has any Content-Transfer-Encoding header of `base64` or
  `quoted-printable`, in any letter case and with any blanks around it, has the form refused with
  `upload_Problem_encoded_part`, in place of its `part_begin`. Any other problem in that part's
  headers wins over it, and it wins over `too_many_parts`. Other values are ignored.
- The first place where a body has `--` and its boundary string must be its first boundary, or the
  form is refused with `upload_Problem_damaged_first_boundary` and no events, by the push that makes
  that certain. This keeps a byte order mark or a lone LF from losing the first part. It also
  refuses a valid body whose opening text quotes its own boundary.
- A lone CR or LF after the closing `--` closes the form. So a file that has such a line is cut
  there, later parts are ignored, and the form is accepted.
- A line `--BOUNDARY--text` ends the part before the form is refused, so a `part_end` is final only
  once `finish` succeeds.
- A part that's named only by `name*`, as in `name*=utf-8''caf%C3%A9`, has the form refused with
  `upload_Problem_bad_disposition`.
- A `filename*` in UTF-8 hides the plain `filename`, even when it's empty. A filter in front of your
  server may have read only the plain one, so check the name that you're given.
- `\\` in a quoted name is one backslash, as Go means it. A browser means two.
- `max_header_bytes` has to be from 0 to 2^56. Any other value, such as `INT64_MAX`, aborts the
  process, outside `upload_TRY`.

## What's proved
[parse/body.stet](parse/body.stet) says what a whole body means. These rules are proved for every
body, with any limits, chunks, pauses and skips, so long as the server pushes the body in order and
resumes with the bytes that weren't `used`.
- Parts begin in order, and none is left out, up to the first problem. Content arrives byte for
  byte. A file stays whole however much of a boundary it has, if none of its lines begins with all
  of one. A part only ends at its boundary, and after all of its content.
- A push delivers every event for the bytes that it used, apart from content that might still be a
  boundary or is beyond its part's limit.
- A part is only skipped if the server asks. Nothing more of it is delivered, and the other parts
  arrive as they would have.
- The server is never given more than its limits allow, and a form is only refused for a limit that
  it really exceeds. A part that's too large delivers exactly its limit first.
- A file name is shortened exactly as [described above](#shorten-file-names), so it never gains an
  extension. Nothing else in its part changes.
- Once `push` has used the whole body, `finish` accepts a good form and refuses a bad one. A refusal
  that isn't for a limit names the body's first problem.
- A body with no closing boundary is never accepted. A good form that's cut off before that, within
  the limits, is reported as incomplete.
- A damaged first boundary has the form refused, and any other opening text is ignored.

These are proved whatever the server pushes.
- A file name that the server is given fits its limit and isn't empty. It has no slash, backslash,
  colon or zero byte, and never ends in a dot or a space.
- A pause stops the events at once, and is reported. Once a `push` fails, nothing more is delivered,
  and every later `push` and `finish` fails in the same way.
- No body makes the library panic or loop forever. A splitter holds back at most five bytes more
  than its boundary string, which has at most 256, and gathers at most `max_header_bytes` of a
  part's headers.
- `with_limits` refuses a negative limit or a name that's listed twice, and accepts any other
  limits. No later call changes them.

The proofs stop at these points.
- They go by the boundaries that the body really has, so they don't catch all damage. A part is
  ignored if the form's first boundary has lost a byte. It becomes content of the part before it if
  a later boundary has, or has a lone LF in place of CR LF. Such a form can still be accepted.
- They find where a part's headers are, but reading any header is only tested. That decides what
  the boundary string is, which headers are refused, what a part is named and whether it's a file,
  and so which content limit it gets.
- They follow each event as far as one small function, `deliver`. It's only tested that this calls
  the callback once and returns its reply unchanged, and that nothing else calls the callback.
  Every rule above about events, pauses and skips depends on that.
- They're about the Stet source, and assume that memory doesn't run out and that the server
  [does its part](#what-the-server-has-to-do). Three things that C passes in are checked at run
  time: `max_header_bytes`, the callback's reply, and the problem that's given to `describe`. One
  that's out of range aborts the process, outside `upload_TRY`.

`stet prove --list-claims` lists all the claims, and a release's upload.h has those of the exports.
A plain `stet build` proves nothing, so its header calls them all "not proved".

## What's only tested
- Reading headers is tested with generated ones (tests/part_headers.tests), and with forms that
  curl, Go and Node sent. That includes finding the header that marks a part as encoded.
- Tests check that a good file name is kept, and which characters are replaced.
- Generated forms, whole, cut and damaged, check that a real callback gets what the proofs say. What
  arrives is compared with what was sent, and with a plain version (tests/plain.tests).
- The same forms check which problem wins when a body breaks a limit and has another problem too,
  and that chunks, pauses and a limit on file names don't change that.
- test/hosts.sh builds and runs the C interface, the examples on this page and the small caller.
  The caller is sent whole, cut, damaged and generated forms, is killed as it waits for more, and
  shares its folder with other runs. No test cuts the power.
- Speed and memory are measured. A 5 GiB file and a set of hostile bodies add less than 4 MiB to the
  process. Before its body, a request with no `named` limits holds less than 16 KiB, however long
  its Content-Type is.

On one core, with its input in cache, the library read about 30 GB/s of a file in 64 KiB chunks, 1.5
million small fields a second, and 450 MB/s of content that's all near-boundaries. In 1-byte chunks,
a 256-byte boundary is about as fast as a usual one. It read opening text that's all near-boundaries
at 200 to 550 MB/s in 64 KiB chunks, and at about 60 in 1-byte ones, whatever the boundary's size.

To check all of this, run `stet prove --thorough` and then `stet test --thorough --scripts`. The
second needs python3, and cc with its sanitizers.

## The small caller
[hosts/c/save_upload.c](hosts/c/save_upload.c) stands in for a web server. It reads a form's body
from standard input, prints the fields, and saves the files in a folder.
```sh
stet release upload.stet --lib c -o out
cc -O2 -iquote out hosts/c/save_upload.c out/upload_rt.c out/libupload.a -pthread -o out/save_upload

mkdir -p tmp/uploads
printf '%s\r\n' '--xyz' 'Content-Disposition: form-data; name="title"' '' 'Holiday' \
  '--xyz' 'Content-Disposition: form-data; name="f"; filename="../../notes.txt"' '' 'Sunny.' \
  '--xyz--' | out/save_upload tmp/uploads 'multipart/form-data; boundary=xyz'
```
The first run prints this.
```text
title = Holiday
saved 1-notes.txt
```
It numbers files from 1 in each run and never replaces one, so running this example twice fails with
`File exists`. Empty the folder first.

**Options.** Before its folder it takes, in any order, `--max-body N`, `--max-parts N`,
`--max-file N`, `--max-field N`, and any number of `--max-named NAME=N`, split at the last `=`. N is
decimal digits, up to 2^63 - 1. They set the limits that are [described above](#set-limits). It
always shortens a file name to 234 bytes, which leaves room in 255 for any number in front.

**Files.** A file gets its `N-name` only once the whole form is accepted. Until then the caller
keeps working files in the same folder, whose names begin with `.partial.`. A kill may leave some.
They don't hinder a later run, and you can delete them when no run is using the folder. The folder's
file system has to have hard links. Each file is synced to disk before it's named, which took about
a millisecond for a small one. The folder isn't synced, so a power cut could lose a saved file.

**Fields.** A field takes one line, `NAME = VALUE`. In both name and value, each byte below 32, the
byte 127 and the backslash are printed as `\x` and two lower-case hex digits. So is a space in the
name. All other bytes are printed as they are.

The caller skips a field whose type begins with `multipart/`, in any letter case, since that may
hold files. It prints nothing for that field, reports it as `nested` on standard error, handles the
rest of the form as usual, and exits with 1. A file of such a type is saved.

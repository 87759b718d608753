#include "upload.h"

#include <stdio.h>
#include <string.h>

// A server would get these from a request. A chunk may end anywhere.
static const char *content_type = "multipart/form-data; boundary=xyz";
static const char *chunks[] = {
  "--xyz\r\nContent-Disposition: form-data; name=\"title\"\r\n\r\nHoli",
  "day\r\n--xyz\r\nContent-Disposition: form-data; name=\"diary\"; ",
  "filename=\"../../notes.txt\"\r\n\r\nSunny.\r\n--x",
  "yz--\r\n",
};

static upload_Bytes bytes_of(const char *text) {
  return (upload_Bytes){(const uint8_t *)text, strlen(text)};
}

static upload_Reply on_event(void *context, const upload_Event *event) {
  FILE *out = context;
  if (event->kind == upload_Event_part_begin) {
    const upload_Part *part = &event->part_begin;
    fwrite(part->name.data, 1, part->name.size, out);
    if (part->file_name.is_some) {
      fprintf(out, " (%.*s)", (int)part->file_name.value.size, part->file_name.value.data);
    }
    fputs(": ", out);
  } else if (event->kind == upload_Event_content) {
    fwrite(event->content.data, 1, event->content.size, out);
  } else if (event->kind == upload_Event_part_end) {
    fputs("\n", out);
  }
  return upload_Reply_proceed;
}

static int refuse(upload_Problem problem) {
  upload_Str message = upload_describe(problem);
  fprintf(stderr, "Refused: %.*s\n", (int)message.size, message.data);
  return 1;
}

int main(void) {
  upload_SplitterOrProblem made =
    upload_Splitter_new(bytes_of(content_type), upload_default_max_header_bytes);
  if (made.kind == upload_SplitterOrProblem_failed) return refuse(made.failed);

  for (size_t i = 0; i < sizeof chunks / sizeof *chunks; i++) {
    upload_ProgressOrProblem pushed =
      upload_Splitter_push(&made.ok, bytes_of(chunks[i]), on_event, stdout);
    if (pushed.kind == upload_ProgressOrProblem_failed) break;  // `finish` repeats the problem.
  }

  upload_NothingOrProblem finished = upload_Splitter_finish(&made.ok);
  upload_drop_Splitter(&made.ok);
  if (finished.kind == upload_NothingOrProblem_failed) return refuse(finished.failed);
  puts("The form is accepted.");
}

// A small caller, which stands in for a web server. It reads a form's body from standard input,
// prints the fields, and saves the files in a folder.
//
//     save_upload [LIMIT]... FOLDER CONTENT_TYPE < body
//
// This file drives the splitter and answers its events. options.h reads the command line, output.h
// prints and reports, and folder.h writes the files.
#define _POSIX_C_SOURCE 200809L

#include "upload.h"

#include "folder.h"
#include "options.h"
#include "output.h"

#include <string.h>
#include <strings.h>
#include <unistd.h>

// How far the upload may get ahead of the disk.
enum { max_unsynced_bytes = 8 << 20 };

typedef enum { field, nested_field, named_file, nameless_file } PartKind;

typedef struct {
  PartKind part;  // What the latest part to begin is.
  Folder folder;
} Request;

// Whether a part's content is itself made of parts, as when curl sends several files in one field.
static bool is_nested(const upload_Part *part) {
  const char prefix[] = "multipart/";
  if (!part->content_type.is_some || part->content_type.value.size < strlen(prefix)) return false;
  return !strncasecmp((const char *)part->content_type.value.data, prefix, strlen(prefix));
}

static PartKind kind_of(const upload_Part *part) {
  if (part->is_file) return part->file_name.is_some ? named_file : nameless_file;
  return is_nested(part) ? nested_field : field;
}

static upload_Reply begin_part(Request *request, const upload_Part *part) {
  request->part = kind_of(part);
  switch (request->part) {
    case field:
      print_field_name(part->name);
      break;
    case nested_field:
      report("a field has nested parts, which aren't saved");
      return upload_Reply_skip;
    case named_file:
      if (!folder_begin_file(&request->folder, part->file_name.value)) return upload_Reply_skip;
      break;
    case nameless_file:
      // A browser sends one if no file was chosen, so it's only a loss if it has content.
      break;
  }

  return upload_Reply_proceed;
}

// A part that was skipped has no more events, so neither of the next two sees a nested field.
static upload_Reply take_content(Request *request, upload_Bytes bytes) {
  if (request->part == field) {
    print_field_content(bytes);
    return upload_Reply_proceed;
  }

  if (request->part == nameless_file) {
    report("a file has no usable name");
    return upload_Reply_skip;
  }

  if (!folder_write(&request->folder, bytes)) return upload_Reply_skip;
  bool is_disk_behind = request->folder.unsynced_bytes >= max_unsynced_bytes;
  return is_disk_behind ? upload_Reply_pause : upload_Reply_proceed;
}

static upload_Reply end_part(Request *request) {
  if (request->part == field) print_field_end();
  if (request->part == named_file) folder_end_file(&request->folder);
  return upload_Reply_proceed;
}

static upload_Reply on_event(void *context, const upload_Event *event) {
  switch (event->kind) {
    case upload_Event_part_begin: return begin_part(context, &event->part_begin);
    case upload_Event_content: return take_content(context, event->content);
    default: return end_part(context);
  }
}

// Pushes one chunk, and lets the disk catch up at each pause. A server would go back to its event
// loop there, and keep the rest of the chunk. Returns false if the upload was refused.
static bool push_chunk(upload_Splitter *splitter, Request *request, upload_Bytes chunk) {
  for (;;) {
    upload_ProgressOrProblem pushed = upload_Splitter_push(splitter, chunk, on_event, request);
    if (pushed.kind == upload_ProgressOrProblem_failed) return false;
    if (!pushed.ok.is_paused) return true;

    chunk.data += pushed.ok.used;
    chunk.size -= pushed.ok.used;
    if (!folder_sync_file(&request->folder)) upload_Splitter_skip_part(splitter);
  }
}

// Pushes standard input until it ends or the upload is refused. Returns false if a read failed.
static bool read_body(upload_Splitter *splitter, Request *request) {
  uint8_t buffer[1 << 16];
  ssize_t size;
  while ((size = read(STDIN_FILENO, buffer, sizeof buffer)) > 0) {
    if (!push_chunk(splitter, request, (upload_Bytes){buffer, (size_t)size})) break;
  }

  if (size < 0) report_errno("standard input");
  return size >= 0;
}

// Returns true if the library accepts the form. `finish` repeats the problem of a push that failed.
static bool finish_form(const upload_Splitter *splitter) {
  upload_NothingOrProblem finished = upload_Splitter_finish(splitter);
  if (finished.kind == upload_NothingOrProblem_failed) report_problem(finished.failed);
  return finished.kind == upload_NothingOrProblem_ok;
}

// Returns the exit code.
static int save_upload(const Options *options) {
  Request request = {0};
  if (!folder_open(&request.folder, options->folder)) return 2;

  upload_SplitterOrProblem made = upload_Splitter_with_limits(
    options->content_type, upload_default_max_header_bytes, &options->limits);
  if (made.kind == upload_SplitterOrProblem_failed) {
    report_problem(made.failed);
    folder_close(&request.folder, false);
    return made.failed == upload_Problem_bad_limit ? 2 : 1;
  }

  // If a read failed, the rest of the body might have had the form refused.
  bool is_read = read_body(&made.ok, &request);
  bool is_accepted = finish_form(&made.ok) && is_read;
  upload_drop_Splitter(&made.ok);

  folder_close(&request.folder, is_accepted);
  flush_output();
  return has_reported;
}

int main(int argc, char **argv) {
  Options options;
  bool are_good = read_options(&options, argc, argv);
  if (!are_good) fputs(usage, stderr);
  int exit_code = are_good ? save_upload(&options) : 2;
  free_options(&options);
  return exit_code;
}

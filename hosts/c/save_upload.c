// A small caller, which stands in for a web server. It reads a form's body from standard input,
// prints the fields, and saves the files in a folder.
//
//     save_upload [LIMIT]... FOLDER CONTENT_TYPE < body
//
// A `part_end` is only final once the form is accepted. Until then, a file is kept as two working
// files: one has its content, and the other the name that it will get. The names are on disk so
// that a form with very many files can't fill the memory.
#define _POSIX_C_SOURCE 200809L

#include "upload.h"

#include "options.h"
#include "output.h"

#include <fcntl.h>
#include <inttypes.h>
#include <stdio.h>
#include <stdlib.h>
#include <string.h>
#include <strings.h>
#include <sys/random.h>
#include <unistd.h>

// How far the upload may get ahead of the disk.
enum { max_unsynced_bytes = 8 << 20 };

typedef struct {
  int folder;
  uint64_t id;  // It's random, so that no other run has the same working files, even a killed one.
  bool is_in_field;
  FILE *file;          // The file that's being written, or NULL.
  char *file_name;     // The name that it will get in the folder.
  size_t whole_count;  // How many files are waiting for the form to be accepted.
  size_t file_count, unsynced_bytes;
} Request;

typedef struct { char text[64]; } WorkingName;

// `index` counts the whole files before this one, and `kind` is "data" or "name".
static WorkingName working_name(const Request *request, size_t index, const char *kind) {
  WorkingName name;
  snprintf(name.text, sizeof name.text, ".partial.%016" PRIx64 ".%zu.%s", request->id, index, kind);
  return name;
}

// Makes a working file for the current part, or returns NULL.
static FILE *make_working_file(const Request *request, const char *kind) {
  WorkingName name = working_name(request, request->whole_count, kind);
  int descriptor = openat(request->folder, name.text, O_WRONLY | O_CREAT | O_EXCL, 0600);
  if (descriptor < 0) return NULL;
  FILE *file = fdopen(descriptor, "wb");
  if (!file) abort();
  return file;
}

static void remove_working_files(const Request *request, size_t index) {
  unlinkat(request->folder, working_name(request, index, "data").text, 0);
  unlinkat(request->folder, working_name(request, index, "name").text, 0);
}

static bool sync_file(FILE *file) { return fflush(file) == 0 && fdatasync(fileno(file)) == 0; }

// Removes a file that didn't arrive whole, or that couldn't be written.
static void discard_file(Request *request) {
  if (request->file) fclose(request->file);
  request->file = NULL;
  remove_working_files(request, request->whole_count);
}

static upload_Reply give_up_on_part(const char *reason) {
  report(reason);
  return upload_Reply_skip;
}

static upload_Reply give_up_on_file(Request *request) {
  report_errno(request->file_name);
  discard_file(request);
  return upload_Reply_skip;
}

static upload_Reply begin_file(Request *request, upload_Text name) {
  // The client chose the name. A number in front keeps it from being a special one, such as
  // .htaccess or a working file's.
  size_t size = name.size + 32;
  request->file_name = realloc(request->file_name, size);
  if (!request->file_name) abort();
  snprintf(request->file_name, size, "%zu-%.*s", ++request->file_count, (int)name.size, name.data);

  request->file = make_working_file(request, "data");
  if (!request->file) return give_up_on_file(request);
  request->unsynced_bytes = 0;
  return upload_Reply_proceed;
}

// Whether a part's content is itself made of parts, as when curl sends several files in one field.
static bool is_nested(const upload_Part *part) {
  const char prefix[] = "multipart/";
  if (!part->content_type.is_some || part->content_type.value.size < strlen(prefix)) return false;
  return !strncasecmp((const char *)part->content_type.value.data, prefix, strlen(prefix));
}

static upload_Reply begin_part(Request *request, const upload_Part *part) {
  if (!part->is_file && is_nested(part)) {
    return give_up_on_part("a field has nested parts, which aren't saved");
  }

  request->is_in_field = !part->is_file;
  if (part->file_name.is_some) return begin_file(request, part->file_name.value);
  if (!part->is_file) print_field_name(part->name);
  return upload_Reply_proceed;
}

static upload_Reply write_content(Request *request, upload_Bytes bytes) {
  if (request->is_in_field) {
    print_field_content(bytes);
    return upload_Reply_proceed;
  }

  // A browser sends a file with no name if none was chosen, so it's only a loss if it has content.
  if (!request->file) return give_up_on_part("a file has no usable name");

  if (fwrite(bytes.data, bytes.size, 1, request->file) != 1) return give_up_on_file(request);
  request->unsynced_bytes += bytes.size;
  return request->unsynced_bytes < max_unsynced_bytes ? upload_Reply_proceed : upload_Reply_pause;
}

static bool write_name(const Request *request) {
  FILE *file = make_working_file(request, "name");
  if (!file) return false;
  bool is_written = fputs(request->file_name, file) != EOF;
  return fclose(file) == 0 && is_written;
}

static upload_Reply end_part(Request *request) {
  if (request->file) {
    // Without the sync, a power cut could keep the file's final name and lose its content.
    if (!sync_file(request->file)) return give_up_on_file(request);
    bool is_closed = fclose(request->file) == 0;
    request->file = NULL;
    if (!is_closed || !write_name(request)) return give_up_on_file(request);
    request->whole_count++;
  }

  if (request->is_in_field) print_field_end();
  return upload_Reply_proceed;
}

static upload_Reply on_event(void *context, const upload_Event *event) {
  switch (event->kind) {
    case upload_Event_part_begin: return begin_part(context, &event->part_begin);
    case upload_Event_content: return write_content(context, event->content);
    default: return end_part(context);
  }
}

// Pushes one chunk, and lets the disk catch up at each pause. A server would go back to its event
// loop there, and keep the rest of the chunk. Returns false if the upload was refused.
static bool push_chunk(upload_Splitter *splitter, Request *request, upload_Bytes chunk) {
  for (;;) {
    upload_ProgressOrProblem pushed = upload_Splitter_push(splitter, chunk, on_event, request);
    if (pushed.kind == upload_ProgressOrProblem_failed) return false;
    if (!pushed.ok.is_paused) return true;

    chunk.data += pushed.ok.used;
    chunk.size -= pushed.ok.used;
    request->unsynced_bytes = 0;
    if (!sync_file(request->file)) {
      give_up_on_file(request);
      upload_Splitter_skip_part(splitter);
    }
  }
}

// Returns true if the form is accepted.
static bool read_body(upload_Splitter *splitter, Request *request) {
  uint8_t buffer[1 << 16];
  ssize_t size;
  while ((size = read(STDIN_FILENO, buffer, sizeof buffer)) > 0) {
    if (!push_chunk(splitter, request, (upload_Bytes){buffer, (size_t)size})) break;
  }

  if (size < 0) report_errno("standard input");

  // This also repeats the problem of a push that failed.
  upload_NothingOrProblem finished = upload_Splitter_finish(splitter);
  if (finished.kind == upload_NothingOrProblem_failed) report_problem(finished.failed);
  if (request->file) discard_file(request);

  // If a read failed, the rest of the body might have had the form refused.
  return size >= 0 && finished.kind != upload_NothingOrProblem_failed;
}

// Returns what `write_name` wrote, which the caller has to free, or NULL.
static char *read_name(const Request *request, size_t index) {
  int descriptor = openat(request->folder, working_name(request, index, "name").text, O_RDONLY);
  if (descriptor < 0) return NULL;
  FILE *file = fdopen(descriptor, "rb");
  if (!file) abort();
  char *name = NULL;
  size_t capacity = 0;
  bool is_read = getline(&name, &capacity, file) > 0 && !ferror(file);
  fclose(file);
  if (is_read) return name;
  free(name);
  return NULL;
}

// Gives a whole file its final name. Unlike a rename, a link never replaces another file.
static void save_file(Request *request, size_t index) {
  WorkingName content = working_name(request, index, "data");
  char *name = read_name(request, index);
  if (name && linkat(request->folder, content.text, request->folder, name, 0) == 0) {
    printf("saved %s\n", name);
  } else {
    report_errno(name ? name : content.text);
  }

  free(name);
}

// Returns the exit code.
static int save_upload(const Options *options) {
  Request request = {.folder = open(options->folder, O_RDONLY | O_DIRECTORY)};
  if (request.folder < 0) {
    report_errno(options->folder);
    return 2;
  }

  if (getentropy(&request.id, sizeof request.id) != 0) abort();

  upload_SplitterOrProblem made = upload_Splitter_with_limits(
    options->content_type, upload_default_max_header_bytes, &options->limits);
  if (made.kind == upload_SplitterOrProblem_failed) {
    report_problem(made.failed);
    return made.failed == upload_Problem_bad_limit ? 2 : 1;
  }

  bool is_accepted = read_body(&made.ok, &request);
  for (size_t index = 0; index < request.whole_count; index++) {
    if (is_accepted) save_file(&request, index);
    remove_working_files(&request, index);
  }

  upload_drop_Splitter(&made.ok);
  free(request.file_name);
  flush_output();
  return has_reported;
}

int main(int argc, char **argv) {
  Options options;
  bool are_good = read_options(&options, argc, argv);
  if (!are_good) fputs(usage, stderr);
  int exit_code = are_good ? save_upload(&options) : 2;
  free_options(&options);
  return exit_code;
}

// A small caller, which stands in for a web server. It reads a form's body from standard input,
// prints the fields, and saves the files in a folder.
//
//     save_upload [LIMIT]... FOLDER CONTENT_TYPE < body
//
// A `part_end` is only final once the form is accepted. Until then, a file is kept as two working
// files: one has its content, and the other the name that it will get. The names are on disk so
// that a form with very many files can't fill the memory.
#define _POSIX_C_SOURCE 200809L

#include "upload.h"

#include <errno.h>
#include <fcntl.h>
#include <inttypes.h>
#include <stdio.h>
#include <stdlib.h>
#include <string.h>
#include <strings.h>
#include <sys/random.h>
#include <sys/stat.h>
#include <unistd.h>

// How far the upload may get ahead of the disk.
enum { max_unsynced_bytes = 8 << 20 };

// Most disks take 255 bytes, and this leaves room for a number of 20 digits and a dash.
enum { max_file_name_bytes = 234 };

typedef struct {
  int folder;
  uint64_t id;  // It's random, so that no other run has the same working files, even a killed one.
  bool is_in_field;
  FILE *file;          // The file that's being written, or NULL.
  char *file_name;     // The name that it will get in the folder.
  size_t whole_count;  // How many files are waiting for the form to be accepted.
  size_t file_count, unsynced_bytes;
  bool has_failed;
} Request;

static bool is_same_file(int first, int second) {
  struct stat a, b;
  return !fstat(first, &a) && !fstat(second, &b) && a.st_dev == b.st_dev && a.st_ino == b.st_ino;
}

// Marks the run as failed, and returns the stream to say why on. In a log of both streams, a report
// mustn't overtake the end of a field, which would then be a line that the client chose.
static FILE *begin_report(Request *request) {
  if (is_same_file(STDOUT_FILENO, STDERR_FILENO)) fflush(stdout);
  request->has_failed = true;
  return stderr;
}

static void report(Request *request, upload_Problem problem) {
  upload_Str message = upload_describe(problem);
  fprintf(begin_report(request), "save_upload: %.*s\n", (int)message.size, message.data);
}

static void report_errno(Request *request, const char *what) {
  const char *reason = strerror(errno);
  fprintf(begin_report(request), "save_upload: %s: %s\n", what, reason);
}

typedef struct { char text[64]; } WorkingName;

// `index` counts the whole files before this one, and `kind` is "data" or "name".
static WorkingName working_name(const Request *request, size_t index, const char *kind) {
  WorkingName name;
  snprintf(name.text, sizeof name.text, ".partial.%016" PRIx64 ".%zu.%s", request->id, index, kind);
  return name;
}

// Makes a working file for the current part, or returns NULL.
static FILE *make_working_file(const Request *request, const char *kind) {
  WorkingName name = working_name(request, request->whole_count, kind);
  int descriptor = openat(request->folder, name.text, O_WRONLY | O_CREAT | O_EXCL, 0600);
  if (descriptor < 0) return NULL;
  FILE *file = fdopen(descriptor, "wb");
  if (!file) abort();
  return file;
}

static void remove_working_files(const Request *request, size_t index) {
  unlinkat(request->folder, working_name(request, index, "data").text, 0);
  unlinkat(request->folder, working_name(request, index, "name").text, 0);
}

static bool sync_file(FILE *file) { return fflush(file) == 0 && fdatasync(fileno(file)) == 0; }

// Removes a file that didn't arrive whole, or that couldn't be written.
static void discard_file(Request *request) {
  if (request->file) fclose(request->file);
  request->file = NULL;
  remove_working_files(request, request->whole_count);
}

static upload_Reply give_up_on_part(Request *request, const char *reason) {
  fprintf(begin_report(request), "save_upload: %s\n", reason);
  return upload_Reply_skip;
}

static upload_Reply give_up_on_file(Request *request) {
  report_errno(request, request->file_name);
  discard_file(request);
  return upload_Reply_skip;
}

static upload_Reply begin_file(Request *request, upload_Text name) {
  // The client chose the name. A number in front keeps it from being a special one, such as
  // .htaccess or a working file's.
  size_t size = name.size + 32;
  request->file_name = realloc(request->file_name, size);
  if (!request->file_name) abort();
  snprintf(request->file_name, size, "%zu-%.*s", ++request->file_count, (int)name.size, name.data);

  request->file = make_working_file(request, "data");
  if (!request->file) return give_up_on_file(request);
  request->unsynced_bytes = 0;
  return upload_Reply_proceed;
}

// A space in a name could make its line begin as a `saved` line does.
static bool needs_escape(uint8_t byte, bool is_name) {
  return byte < 32 || byte == 127 || byte == '\\' || (is_name && byte == ' ');
}

// Prints what the client sent, so that it can't end its line or control a terminal.
static void print_escaped(upload_Bytes bytes, bool is_name) {
  const char *digits = "0123456789abcdef";
  for (size_t at = 0; at < bytes.size; at++) {
    uint8_t byte = bytes.data[at];
    if (needs_escape(byte, is_name)) {
      putchar_unlocked('\\');
      putchar_unlocked('x');
      putchar_unlocked(digits[byte / 16]);
      putchar_unlocked(digits[byte % 16]);
    } else {
      putchar_unlocked(byte);
    }
  }
}

// Whether a part's content is itself made of parts, as when curl sends several files in one field.
static bool is_nested(const upload_Part *part) {
  const char prefix[] = "multipart/";
  if (!part->content_type.is_some || part->content_type.value.size < strlen(prefix)) return false;
  return !strncasecmp((const char *)part->content_type.value.data, prefix, strlen(prefix));
}

static upload_Reply begin_part(Request *request, const upload_Part *part) {
  if (!part->is_file && is_nested(part)) {
    return give_up_on_part(request, "a field has nested parts, which aren't saved");
  }

  request->is_in_field = !part->is_file;
  if (part->file_name.is_some) return begin_file(request, part->file_name.value);
  if (!part->is_file) {
    print_escaped((upload_Bytes){part->name.data, part->name.size}, true);
    fputs(" = ", stdout);
  }

  return upload_Reply_proceed;
}

static upload_Reply write_content(Request *request, upload_Bytes bytes) {
  if (request->is_in_field) {
    print_escaped(bytes, false);
    return upload_Reply_proceed;
  }

  // A browser sends a file with no name if none was chosen, so it's only a loss if it has content.
  if (!request->file) return give_up_on_part(request, "a file has no usable name");

  if (fwrite(bytes.data, bytes.size, 1, request->file) != 1) return give_up_on_file(request);
  request->unsynced_bytes += bytes.size;
  return request->unsynced_bytes < max_unsynced_bytes ? upload_Reply_proceed : upload_Reply_pause;
}

static bool write_name(const Request *request) {
  FILE *file = make_working_file(request, "name");
  if (!file) return false;
  bool is_written = fputs(request->file_name, file) != EOF;
  return fclose(file) == 0 && is_written;
}

static upload_Reply end_part(Request *request) {
  if (request->file) {
    // Without the sync, a power cut could keep the file's final name and lose its content.
    if (!sync_file(request->file)) return give_up_on_file(request);
    bool is_closed = fclose(request->file) == 0;
    request->file = NULL;
    if (!is_closed || !write_name(request)) return give_up_on_file(request);
    request->whole_count++;
  }

  if (request->is_in_field) putchar('\n');
  return upload_Reply_proceed;
}

static upload_Reply on_event(void *context, const upload_Event *event) {
  switch (event->kind) {
    case upload_Event_part_begin: return begin_part(context, &event->part_begin);
    case upload_Event_content: return write_content(context, event->content);
    default: return end_part(context);
  }
}

// Pushes one chunk, and lets the disk catch up at each pause. A server would go back to its event
// loop there, and keep the rest of the chunk. Returns false if the upload was refused.
static bool push_chunk(upload_Splitter *splitter, Request *request, upload_Bytes chunk) {
  for (;;) {
    upload_ProgressOrProblem pushed = upload_Splitter_push(splitter, chunk, on_event, request);
    if (pushed.kind == upload_ProgressOrProblem_failed) return false;
    if (!pushed.ok.is_paused) return true;

    chunk.data += pushed.ok.used;
    chunk.size -= pushed.ok.used;
    request->unsynced_bytes = 0;
    if (!sync_file(request->file)) {
      give_up_on_file(request);
      upload_Splitter_skip_part(splitter);
    }
  }
}

// Returns true if the form is accepted.
static bool read_body(upload_Splitter *splitter, Request *request) {
  uint8_t buffer[1 << 16];
  ssize_t size;
  while ((size = read(STDIN_FILENO, buffer, sizeof buffer)) > 0) {
    if (!push_chunk(splitter, request, (upload_Bytes){buffer, (size_t)size})) break;
  }

  if (size < 0) report_errno(request, "standard input");

  // This also repeats the problem of a push that failed.
  upload_NothingOrProblem finished = upload_Splitter_finish(splitter);
  if (finished.kind == upload_NothingOrProblem_failed) report(request, finished.failed);
  if (request->file) discard_file(request);

  // If a read failed, the rest of the body might have had the form refused.
  return size >= 0 && finished.kind != upload_NothingOrProblem_failed;
}

// Returns what `write_name` wrote, which the caller has to free, or NULL.
static char *read_name(const Request *request, size_t index) {
  int descriptor = openat(request->folder, working_name(request, index, "name").text, O_RDONLY);
  if (descriptor < 0) return NULL;
  FILE *file = fdopen(descriptor, "rb");
  if (!file) abort();
  char *name = NULL;
  size_t capacity = 0;
  bool is_read = getline(&name, &capacity, file) > 0 && !ferror(file);
  fclose(file);
  if (is_read) return name;
  free(name);
  return NULL;
}

// Gives a whole file its final name. Unlike a rename, a link never replaces another file.
static void save_file(Request *request, size_t index) {
  WorkingName content = working_name(request, index, "data");
  char *name = read_name(request, index);
  if (name && linkat(request->folder, content.text, request->folder, name, 0) == 0) {
    printf("saved %s\n", name);
  } else {
    report_errno(request, name ? name : content.text);
  }

  free(name);
}

// Accepts only decimal digits, up to INT64_MAX.
static bool read_number(const char *text, int64_t *number) {
  if (!*text || text[strspn(text, "0123456789")]) return false;
  errno = 0;
  *number = strtoll(text, NULL, 10);
  return errno == 0;
}

// Adds one option to `limits`, whose list is `named`. Returns false if the option is bad. The
// library finds a name that's listed twice.
static bool read_option(const char *option, const char *value, upload_Limits *limits,
                        upload_NamedLimit *named) {
  if (!strcmp(option, "--max-named")) {
    const char *equals = strrchr(value, '=');
    if (!equals) return false;
    upload_NamedLimit *entry = &named[limits->named.size++];
    entry->name = (upload_Bytes){(const uint8_t *)value, (size_t)(equals - value)};
    return read_number(equals + 1, &entry->max_bytes);
  }

  upload_IntOrNone *limit = NULL;
  if (!strcmp(option, "--max-body")) limit = &limits->max_body_bytes;
  if (!strcmp(option, "--max-parts")) limit = &limits->max_parts;
  if (!strcmp(option, "--max-file")) limit = &limits->max_file_bytes;
  if (!strcmp(option, "--max-field")) limit = &limits->max_field_bytes;
  if (!limit || limit->is_some) return false;
  limit->is_some = true;
  return read_number(value, &limit->value);
}

static const char usage[] =
  "usage: save_upload [--max-body N] [--max-parts N] [--max-file N] [--max-field N]\n"
  "                   [--max-named NAME=N]... FOLDER CONTENT_TYPE < body\n"
  "N is decimal digits, up to 2^63 - 1. No limit may be given twice.\n";

int main(int argc, char **argv) {
  upload_NamedLimit *named = calloc((size_t)argc, sizeof *named);
  if (!named) abort();
  upload_Limits limits = {.named = {named, 0}, .max_file_name_bytes = {true, max_file_name_bytes}};
  int at = 1;
  while (argc - at > 2 && read_option(argv[at], argv[at + 1], &limits, named)) at += 2;
  if (argc - at != 2) {
    fputs(usage, stderr);
    free(named);
    return 2;
  }

  const char *folder = argv[at], *type = argv[at + 1];
  Request request = {.folder = open(folder, O_RDONLY | O_DIRECTORY)};
  if (request.folder < 0) {
    report_errno(&request, folder);
    free(named);
    return 2;
  }

  if (getentropy(&request.id, sizeof request.id) != 0) abort();

  upload_Bytes content_type = {(const uint8_t *)type, strlen(type)};
  upload_SplitterOrProblem made =
    upload_Splitter_with_limits(content_type, upload_default_max_header_bytes, &limits);
  free(named);
  if (made.kind == upload_SplitterOrProblem_failed) {
    report(&request, made.failed);
    return made.failed == upload_Problem_bad_limit ? 2 : 1;
  }

  bool is_accepted = read_body(&made.ok, &request);
  for (size_t index = 0; index < request.whole_count; index++) {
    if (is_accepted) save_file(&request, index);
    remove_working_files(&request, index);
  }

  upload_drop_Splitter(&made.ok);
  free(request.file_name);
  if (fflush(stdout) != 0 || ferror(stdout)) report_errno(&request, "standard output");
  return request.has_failed;
}

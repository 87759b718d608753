// What the small caller prints and reports. No client may forge a line of it.
#pragma once

#include "upload.h"

#include <errno.h>
#include <stdio.h>
#include <string.h>
#include <sys/stat.h>
#include <unistd.h>

// A run that has reported anything has failed.
static bool has_reported;

static bool is_same_file(int first, int second) {
  struct stat a, b;
  return !fstat(first, &a) && !fstat(second, &b) && a.st_dev == b.st_dev && a.st_ino == b.st_ino;
}

// Returns the stream to report on. In a log of both streams, a report mustn't overtake the end of a
// field, which would then be a line that the client chose.
static FILE *begin_report(void) {
  if (is_same_file(STDOUT_FILENO, STDERR_FILENO)) fflush(stdout);
  has_reported = true;
  return stderr;
}

static void report(const char *reason) { fprintf(begin_report(), "save_upload: %s\n", reason); }

static void report_problem(upload_Problem problem) {
  upload_Str message = upload_describe(problem);
  fprintf(begin_report(), "save_upload: %.*s\n", (int)message.size, message.data);
}

static void report_errno(const char *what) {
  const char *reason = strerror(errno);
  fprintf(begin_report(), "save_upload: %s: %s\n", what, reason);
}

// A space in a name could make its line begin as a `saved` line does.
static bool needs_escape(uint8_t byte, bool is_name) {
  return byte < 32 || byte == 127 || byte == '\\' || (is_name && byte == ' ');
}

// Prints what the client sent, so that it can't end its line or control a terminal.
static void print_escaped(upload_Bytes bytes, bool is_name) {
  const char *digits = "0123456789abcdef";
  for (size_t at = 0; at < bytes.size; at++) {
    uint8_t byte = bytes.data[at];
    if (needs_escape(byte, is_name)) {
      putchar_unlocked('\\');
      putchar_unlocked('x');
      putchar_unlocked(digits[byte / 16]);
      putchar_unlocked(digits[byte % 16]);
    } else {
      putchar_unlocked(byte);
    }
  }
}

// A field takes one line, `NAME = VALUE`, and its value is printed a piece at a time.
static void print_field_name(upload_U8List name) {
  print_escaped((upload_Bytes){name.data, name.size}, true);
  fputs(" = ", stdout);
}

static void print_field_content(upload_Bytes bytes) { print_escaped(bytes, false); }

static void print_field_end(void) { putchar('\n'); }

static void flush_output(void) {
  if (fflush(stdout) != 0 || ferror(stdout)) report_errno("standard output");
}

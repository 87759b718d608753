// The small caller's command line.
#pragma once

#include "upload.h"

#include <errno.h>
#include <stdlib.h>
#include <string.h>

static const char usage[] =
  "usage: save_upload [--max-body N] [--max-parts N] [--max-file N] [--max-field N]\n"
  "                   [--max-named NAME=N]... FOLDER CONTENT_TYPE < body\n"
  "N is decimal digits, up to 2^63 - 1. No limit may be given twice.\n";

// Most disks take 255 bytes, and this leaves room for a number of 20 digits and a dash.
enum { max_file_name_bytes = 234 };

typedef struct {
  const char *folder;
  upload_Bytes content_type;
  upload_Limits limits;
  upload_NamedLimit *named;  // The list that `limits` points to.
} Options;

// Accepts only decimal digits, up to INT64_MAX.
static bool read_number(const char *text, int64_t *number) {
  if (!*text || text[strspn(text, "0123456789")]) return false;
  errno = 0;
  *number = strtoll(text, NULL, 10);
  return errno == 0;
}

// Adds one option to the limits, or returns false if it's bad. The library finds a name that's
// listed twice.
static bool read_limit(Options *options, const char *option, const char *value) {
  upload_Limits *limits = &options->limits;
  if (!strcmp(option, "--max-named")) {
    const char *equals = strrchr(value, '=');
    if (!equals) return false;
    upload_NamedLimit *entry = &options->named[limits->named.size++];
    entry->name = (upload_Bytes){(const uint8_t *)value, (size_t)(equals - value)};
    return read_number(equals + 1, &entry->max_bytes);
  }

  upload_IntOrNone *limit = NULL;
  if (!strcmp(option, "--max-body")) limit = &limits->max_body_bytes;
  if (!strcmp(option, "--max-parts")) limit = &limits->max_parts;
  if (!strcmp(option, "--max-file")) limit = &limits->max_file_bytes;
  if (!strcmp(option, "--max-field")) limit = &limits->max_field_bytes;
  if (!limit || limit->is_some) return false;
  limit->is_some = true;
  return read_number(value, &limit->value);
}

// Returns false if the arguments are bad. Either way, call `free_options` afterward.
static bool read_options(Options *options, int argc, char **argv) {
  upload_NamedLimit *named = calloc((size_t)argc, sizeof *named);
  if (!named) abort();
  *options = (Options){
    .limits = {.named = {named, 0}, .max_file_name_bytes = {true, max_file_name_bytes}},
    .named = named,
  };

  // The last two arguments are never options.
  int at = 1;
  while (argc - at > 2 && read_limit(options, argv[at], argv[at + 1])) at += 2;
  if (argc - at != 2) return false;

  options->folder = argv[at];
  options->content_type = (upload_Bytes){(const uint8_t *)argv[at + 1], strlen(argv[at + 1])};
  return true;
}

static void free_options(Options *options) { free(options->named); }

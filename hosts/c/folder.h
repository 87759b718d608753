// The folder that the small caller saves files in.
//
// A `part_end` is only final once the form is accepted. Until then, a file is kept as two working
// files: one has its content, and the other the name that it will get. The names are on disk so
// that a form with very many files can't fill the memory.
//
// A `folder_` function that returns false has reported why, and has removed the current file.
#pragma once

#include "upload.h"

#include "output.h"

#include <fcntl.h>
#include <inttypes.h>
#include <stdio.h>
#include <stdlib.h>
#include <sys/random.h>
#include <unistd.h>

typedef struct {
  int descriptor;
  uint64_t id;  // It's random, so that no other run has the same working files, even a killed one.
  FILE *file;             // The file that's being written, or NULL.
  char *file_name;        // The name that it will get in the folder.
  size_t unsynced_bytes;  // How much of it may not be on the disk yet.
  size_t file_count;      // How many files have begun.
  size_t whole_count;     // How many files are waiting for the form to be accepted.
} Folder;

typedef struct { char text[64]; } WorkingName;

// `index` counts the whole files before this one, and `kind` is "data" or "name".
static WorkingName working_name(const Folder *folder, size_t index, const char *kind) {
  WorkingName name;
  snprintf(name.text, sizeof name.text, ".partial.%016" PRIx64 ".%zu.%s", folder->id, index, kind);
  return name;
}

// Makes one of the current part's working files, or returns NULL.
static FILE *make_working_file(const Folder *folder, const char *kind) {
  WorkingName name = working_name(folder, folder->whole_count, kind);
  int descriptor = openat(folder->descriptor, name.text, O_WRONLY | O_CREAT | O_EXCL, 0600);
  if (descriptor < 0) return NULL;
  FILE *file = fdopen(descriptor, "wb");
  if (!file) abort();
  return file;
}

static void remove_working_files(const Folder *folder, size_t index) {
  unlinkat(folder->descriptor, working_name(folder, index, "data").text, 0);
  unlinkat(folder->descriptor, working_name(folder, index, "name").text, 0);
}

// Removes a file that didn't arrive whole, or that couldn't be written.
static void discard_file(Folder *folder) {
  if (folder->file) fclose(folder->file);
  folder->file = NULL;
  remove_working_files(folder, folder->whole_count);
}

static bool give_up_on_file(Folder *folder) {
  report_errno(folder->file_name);
  discard_file(folder);
  return false;
}

static bool write_name(const Folder *folder) {
  FILE *file = make_working_file(folder, "name");
  if (!file) return false;
  bool is_written = fputs(folder->file_name, file) != EOF;
  return fclose(file) == 0 && is_written;
}

// Returns what `write_name` wrote, which the caller has to free, or NULL.
static char *read_name(const Folder *folder, size_t index) {
  int descriptor = openat(folder->descriptor, working_name(folder, index, "name").text, O_RDONLY);
  if (descriptor < 0) return NULL;
  FILE *file = fdopen(descriptor, "rb");
  if (!file) abort();
  char *name = NULL;
  size_t capacity = 0;
  bool is_read = getline(&name, &capacity, file) > 0 && !ferror(file);
  fclose(file);
  if (is_read) return name;
  free(name);
  return NULL;
}

// Gives a whole file its final name. Unlike a rename, a link never replaces another file.
static void save_file(const Folder *folder, size_t index) {
  WorkingName content = working_name(folder, index, "data");
  char *name = read_name(folder, index);
  if (name && linkat(folder->descriptor, content.text, folder->descriptor, name, 0) == 0) {
    printf("saved %s\n", name);
  } else {
    report_errno(name ? name : content.text);
  }

  free(name);
}

static bool folder_open(Folder *folder, const char *path) {
  *folder = (Folder){.descriptor = open(path, O_RDONLY | O_DIRECTORY)};
  if (folder->descriptor < 0) {
    report_errno(path);
    return false;
  }

  if (getentropy(&folder->id, sizeof folder->id) != 0) abort();
  return true;
}

static bool folder_begin_file(Folder *folder, upload_Text name) {
  // The client chose the name. A number in front keeps it from being a special one, such as
  // .htaccess or a working file's.
  size_t size = name.size + 32;
  folder->file_name = realloc(folder->file_name, size);
  if (!folder->file_name) abort();
  snprintf(folder->file_name, size, "%zu-%.*s", ++folder->file_count, (int)name.size, name.data);

  folder->file = make_working_file(folder, "data");
  if (!folder->file) return give_up_on_file(folder);
  folder->unsynced_bytes = 0;
  return true;
}

static bool folder_write(Folder *folder, upload_Bytes bytes) {
  if (fwrite(bytes.data, bytes.size, 1, folder->file) != 1) return give_up_on_file(folder);
  folder->unsynced_bytes += bytes.size;
  return true;
}

// Waits until the disk has all that was written of the current file.
static bool folder_sync_file(Folder *folder) {
  if (fflush(folder->file) != 0 || fdatasync(fileno(folder->file)) != 0) {
    return give_up_on_file(folder);
  }

  folder->unsynced_bytes = 0;
  return true;
}

static bool folder_end_file(Folder *folder) {
  // Without the sync, a power cut could keep the file's final name and lose its content.
  if (!folder_sync_file(folder)) return false;
  bool is_closed = fclose(folder->file) == 0;
  folder->file = NULL;
  if (!is_closed || !write_name(folder)) return give_up_on_file(folder);
  folder->whole_count++;
  return true;
}

// Saves the whole files if the form was accepted, and removes all the working files.
static void folder_close(Folder *folder, bool is_accepted) {
  if (folder->file) discard_file(folder);
  for (size_t index = 0; index < folder->whole_count; index++) {
    if (is_accepted) save_file(folder, index);
    remove_working_files(folder, index);
  }

  free(folder->file_name);
  close(folder->descriptor);
}

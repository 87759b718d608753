// Pushes large and hostile bodies, checks what comes out and the memory used, and prints the speed.
#include "upload.h"

#include <assert.h>
#include <stdio.h>
#include <stdlib.h>
#include <string.h>
#include <sys/resource.h>
#include <time.h>

#define BOUNDARY "----WebKitFormBoundary7MA4YWxkTrZu0gW"
#define HEAD "Content-Disposition: form-data; name=\"f\""
#define TEXT(text) (upload_Bytes){(const uint8_t *)(text), strlen(text)}

enum { max_chunk_size = 1 << 16 };

typedef struct { uint64_t parts, content_bytes; } Totals;

static upload_Reply count(void *context, const upload_Event *event) {
  Totals *totals = context;
  if (event->kind == upload_Event_content) totals->content_bytes += event->content.size;
  if (event->kind == upload_Event_part_end) totals->parts++;
  return upload_Reply_proceed;
}

static void push(upload_Splitter *splitter, upload_Bytes chunk, Totals *totals) {
  upload_ProgressOrProblem pushed = upload_Splitter_push(splitter, chunk, count, totals);
  assert(pushed.kind == upload_ProgressOrProblem_ok && (size_t)pushed.ok.used == chunk.size);
}

static void push_block(upload_Splitter *splitter, const void *block, size_t block_size,
                       size_t chunk_size, Totals *totals) {
  for (size_t at = 0; at < block_size; at += chunk_size) {
    size_t size = block_size - at < chunk_size ? block_size - at : chunk_size;
    push(splitter, (upload_Bytes){(const uint8_t *)block + at, size}, totals);
  }
}

static double print_speed(const char *title, uint64_t bytes, clock_t start) {
  double seconds = (double)(clock() - start) / CLOCKS_PER_SEC;
  double speed = bytes / seconds / 1e6;
  printf("%-36s %8.0f MB/s\n", title, speed);
  return speed;
}

// Sends a part that has `megabytes` of `pattern` repeated after its first byte. One copy of the
// pattern should add `each` to the totals. Returns the speed, in MB for each second of CPU time.
static double run(const char *title, const char *boundary, upload_Bytes pattern, Totals each,
                  uint64_t megabytes, size_t chunk_size) {
  static uint8_t block[max_chunk_size];
  static char text[max_chunk_size];
  size_t copies = sizeof block / pattern.size, block_size = copies * pattern.size;
  for (size_t i = 0; i < copies; i++) memcpy(block + i * pattern.size, pattern.data, pattern.size);

  sprintf(text, "multipart/form-data; boundary=%s", boundary);
  upload_SplitterOrProblem made = upload_Splitter_new(TEXT(text), upload_default_max_header_bytes);
  assert(made.kind == upload_SplitterOrProblem_ok);

  Totals totals = {0};
  clock_t start = clock();
  sprintf(text, "--%s\r\n" HEAD "\r\n\r\n!", boundary);
  push(&made.ok, TEXT(text), &totals);
  uint64_t blocks = (megabytes << 20) / block_size;
  for (uint64_t i = 0; i < blocks; i++) {
    push_block(&made.ok, block, block_size, chunk_size, &totals);
  }

  sprintf(text, "\r\n--%s--", boundary);
  push(&made.ok, TEXT(text), &totals);
  assert(upload_Splitter_finish(&made.ok).kind == upload_NothingOrProblem_ok);
  upload_drop_Splitter(&made.ok);

  assert(totals.parts == 1 + blocks * copies * each.parts);
  assert(totals.content_bytes == 1 + blocks * copies * each.content_bytes);
  return print_speed(title, blocks * block_size, start);
}

static double run_content(const char *title, const char *boundary, upload_Bytes pattern,
                          uint64_t megabytes, size_t chunk_size) {
  return run(title, boundary, pattern, (Totals){0, pattern.size}, megabytes, chunk_size);
}

// Sends one delimiter after another, each with `after` behind it, and returns the speed.
static double run_delimiters(const char *after, size_t boundary_size, size_t chunk_size) {
  static char boundary[max_chunk_size], pattern[max_chunk_size + 100], title[100];
  memset(boundary, 'b', boundary_size);
  boundary[boundary_size] = 0;
  sprintf(pattern, "\r\n--%s%s", boundary, after);
  bool is_part = strstr(after, HEAD);
  sprintf(title, "%s of %zu, in chunks of %zu", is_part ? "whole" : "nearly", boundary_size,
          chunk_size);
  Totals each = is_part ? (Totals){1, 1} : (Totals){0, strlen(pattern)};
  return run(title, boundary, TEXT(pattern), each, 4, chunk_size);
}

// The client chooses the boundary and the chunks. No choice may make a byte cost much more than it
// does with a usual boundary and the smallest chunks.
static void test_no_boundary_makes_a_body_slow(void) {
  const char *afters[] = {"!", "-!", "\r\n" HEAD "\r\n\r\nv", " \t\r\n" HEAD "\r\n\r\nv"};
  size_t boundary_sizes[] = {128, 256}, chunk_sizes[] = {1, 3, max_chunk_size};
  for (int i = 0; i < 4; i++) {
    double usual_speed = run_delimiters(afters[i], 70, 1);
    for (int j = 0; j < 2; j++) {
      for (int k = 0; k < 3; k++) {
        assert(run_delimiters(afters[i], boundary_sizes[j], chunk_sizes[k]) > usual_speed / 5);
      }
    }
  }
}

// Sends opening text that keeps coming within a byte of the boundary, and returns the speed. The
// boundary repeats `unit` and ends in a `!`. The text repeats it too, with `between` after each
// near miss.
static double run_opening(const char *unit, const char *between, size_t boundary_size,
                          size_t chunk_size) {
  static char boundary[max_chunk_size], block[max_chunk_size], text[max_chunk_size + 100];
  for (size_t i = 0; i < boundary_size; i++) boundary[i] = unit[i % strlen(unit)];
  boundary[boundary_size] = 0;
  size_t size = sprintf(text, "%s--%s", between, boundary), block_size = 0;
  for (; block_size + size <= sizeof block; block_size += size) {
    memcpy(block + block_size, text, size);
  }

  clock_t start = clock();
  sprintf(text, "multipart/form-data; boundary=%.*s!", (int)boundary_size, boundary);
  upload_SplitterOrProblem made = upload_Splitter_new(TEXT(text), upload_default_max_header_bytes);
  assert(made.kind == upload_SplitterOrProblem_ok);

  Totals totals = {0};
  int blocks = 64;
  for (int i = 0; i < blocks; i++) push_block(&made.ok, block, block_size, chunk_size, &totals);
  sprintf(text, "\r\n--%.*s!--", (int)boundary_size, boundary);
  push(&made.ok, TEXT(text), &totals);
  assert(upload_Splitter_finish(&made.ok).kind == upload_NothingOrProblem_ok);
  upload_drop_Splitter(&made.ok);
  assert(totals.parts == 0 && totals.content_bytes == 0);

  sprintf(text, "opening of %zu, in chunks of %zu", boundary_size, chunk_size);
  return print_speed(text, blocks * block_size, start);
}

static void test_no_boundary_makes_opening_text_slow(void) {
  const char *units[] = {"-", "a--", "b"}, *betweens[] = {"", "?", "\r\n"};
  size_t boundary_sizes[] = {253, 255}, chunk_sizes[] = {1, 3, max_chunk_size};
  for (int i = 0; i < 9; i++) {
    const char *unit = units[i / 3], *between = betweens[i % 3];
    double usual_speed = run_opening(unit, between, 70, 1);
    for (int j = 0; j < 6; j++) {
      double speed = run_opening(unit, between, boundary_sizes[j / 3], chunk_sizes[j % 3]);
      assert(speed > usual_speed / 5);
    }
  }
}

static upload_Splitter with_limits(upload_Limits limits) {
  upload_SplitterOrProblem made = upload_Splitter_with_limits(
    TEXT("multipart/form-data; boundary=" BOUNDARY), upload_default_max_header_bytes, &limits);
  assert(made.kind == upload_SplitterOrProblem_ok);
  return made.ok;
}

static const char first_field[] = "--" BOUNDARY "\r\n" HEAD "\r\n\r\n";

// Begins a field, and then pushes the block again and again until it's refused with `problem`.
static Totals run_to_limit(upload_Limits limits, upload_Bytes block, upload_Problem problem) {
  upload_Splitter splitter = with_limits(limits);
  Totals totals = {0};
  upload_ProgressOrProblem pushed =
    upload_Splitter_push(&splitter, TEXT(first_field), count, &totals);
  for (int pushes = 0; pushed.kind == upload_ProgressOrProblem_ok; pushes++) {
    assert(pushes < 1000000);
    pushed = upload_Splitter_push(&splitter, block, count, &totals);
  }

  assert(pushed.failed == problem);
  upload_drop_Splitter(&splitter);
  return totals;
}

static void test_limits_beyond_32_bits(upload_Bytes block) {
  uint64_t most = (UINT64_C(5) << 30) + 1;
  upload_Limits field = {.max_field_bytes = {true, most}};
  assert(run_to_limit(field, block, upload_Problem_field_too_large).content_bytes == most);
  upload_Limits body = {.max_body_bytes = {true, strlen(first_field) + most}};
  assert(run_to_limit(body, block, upload_Problem_body_too_large).content_bytes == most);
}

// Lists `size` names, sends small fields until there are too many, and returns the speed.
static double run_names(size_t size, upload_Bytes field) {
  char (*names)[24] = malloc(size * sizeof *names);
  upload_NamedLimit *named = malloc(size * sizeof *named);
  for (size_t i = 0; i < size; i++) {
    sprintf(names[i], "%zu", i);
    named[i] = (upload_NamedLimit){TEXT(names[i]), 0};
  }

  uint64_t parts = 300000;
  upload_Limits limits = {.max_parts = {true, parts}, .named = {named, size}};
  clock_t start = clock();
  assert(run_to_limit(limits, field, upload_Problem_too_many_parts).parts == parts);
  free(names);
  free(named);

  char title[100];
  sprintf(title, "small fields, with %zu named", size);
  return print_speed(title, parts * field.size, start);
}

// Returns how much memory a request holds before any of its body has come.
static size_t bytes_held_for(upload_Bytes content_type) {
  upload_Heap heap = {0};
  assert(upload_TRY(&heap, upload_Splitter_new(content_type, 100)) == upload_RETURNED);
  size_t size = heap.size;
  upload_free_heap(&heap);
  return size;
}

// Whatever makes a Content-Type long, the request is either refused or holds little memory.
static void test_no_content_type_takes_much_memory(void) {
  const char *formats[] = {
    "multipart/form-data; boundary=%s", "multipart/form-data; boundary=\"%s\"",
    "multipart/form-data; boundary=b%s", "multipart/form-data; a=%s; boundary=b"};
  static char filler[max_chunk_size + 1], text[max_chunk_size + 100];
  for (int i = 0; i < 16; i++) {
    for (size_t size = 1; size <= max_chunk_size; size *= 2) {
      memset(filler, "x \\;"[i / 4], size);
      filler[size] = 0;
      sprintf(text, formats[i % 4], filler);
      assert(bytes_held_for(TEXT(text)) < 16 << 10);
    }
  }
}

static long peak_kilobytes(void) {
  struct rusage usage;
  getrusage(RUSAGE_SELF, &usage);
  return usage.ru_maxrss;
}

int main(void) {
  long kilobytes_before = peak_kilobytes();
  static uint8_t noise[max_chunk_size];
  for (size_t i = 0; i < sizeof noise; i++) noise[i] = (uint8_t)rand();
  upload_Bytes random = {noise, sizeof noise};
  run_content("a 5 GiB file", BOUNDARY, random, 5 << 10, max_chunk_size);
  run_content("a file in 1,460-byte chunks", BOUNDARY, random, 256, 1460);
  run_content("a file in 1-byte chunks", BOUNDARY, random, 8, 1);
  run_content("only carriage returns", BOUNDARY, TEXT("\r"), 128, max_chunk_size);
  run_content("nearly boundaries", BOUNDARY, TEXT("\r\n--" BOUNDARY "-!"), 128, max_chunk_size);
  run_content("nearly boundaries, a short one", "b", TEXT("\r\n--b!"), 64, max_chunk_size);

  static char long_boundary[257], nearly[266];
  memset(long_boundary, '-', 256);
  sprintf(nearly, "\r\n-%s", long_boundary);
  run_content("nearly boundaries, a long one", long_boundary, TEXT(nearly), 64, max_chunk_size);
  run_content("the same in 1-byte chunks", long_boundary, TEXT(nearly), 1, 1);
  run_content("a long boundary, and only returns", long_boundary, TEXT("\r"), 64, max_chunk_size);

  test_no_content_type_takes_much_memory();
  test_no_boundary_makes_a_body_slow();
  test_no_boundary_makes_opening_text_slow();

  upload_Bytes field = TEXT("\r\n--" BOUNDARY "\r\n" HEAD "\r\n\r\nvalue");
  run("a million small fields", BOUNDARY, field, (Totals){1, 5}, 96, max_chunk_size);

  static char crowded[upload_default_max_header_bytes] = "\r\n--b\r\n" HEAD;
  while (strlen(crowded) < sizeof crowded - 10) strcat(crowded, ";a=1");
  strcat(crowded, "\r\n\r\nv");
  run("headers full of parameters", "b", TEXT(crowded), (Totals){1, 1}, 16, max_chunk_size);

  test_limits_beyond_32_bits(random);
  assert(peak_kilobytes() - kilobytes_before < 4096);

  // A long list takes memory, but it's the server that chooses it.
  assert(run_names(100000, field) > run_names(1, field) / 5);
}

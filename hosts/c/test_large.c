// Pushes large and hostile bodies, checks what comes out and the memory used, and prints the speed.
//
// Each `time_` function sends a form, checks it, and returns the speed in MB for each second of CPU
// time. Speeds are only compared with each other, so that the tests pass on a slow machine too.
#include "upload.h"

#include <assert.h>
#include <stdarg.h>
#include <stdio.h>
#include <stdlib.h>
#include <string.h>
#include <sys/resource.h>
#include <time.h>

#define BOUNDARY "----WebKitFormBoundary7MA4YWxkTrZu0gW"
#define HEAD "Content-Disposition: form-data; name=\"f\""
#define SMALL_FIELD "\r\n--" BOUNDARY "\r\n" HEAD "\r\n\r\nvalue"
#define TEXT(text) (upload_Bytes){(const uint8_t *)(text), strlen(text)}
#define COUNT(array) (sizeof(array) / sizeof(array)[0])

enum {
  max_chunk_size = 1 << 16,
  usual_boundary_size = 70,  // The most that the standard allows.
  max_boundary_size = 256,   // The most that the library allows.
  max_slowdown = 5,          // How many times slower a hostile case may be than a usual one.
};

static const size_t chunk_sizes[] = {1, 3, max_chunk_size};

// ---- Building and sending a form ----

// It has room for any boundary string, and a part's headers after it.
typedef struct { char text[max_boundary_size + 100]; } ShortText;

__attribute__((format(printf, 1, 2))) static ShortText format(const char *pattern, ...) {
  ShortText result;
  va_list arguments;
  va_start(arguments, pattern);
  int size = vsnprintf(result.text, sizeof result.text, pattern, arguments);
  va_end(arguments);
  assert(size >= 0 && (size_t)size < sizeof result.text);
  return result;
}

// Repeats `unit` for exactly `size` bytes, so its last copy may be cut short.
static ShortText repeat(const char *unit, size_t size) {
  ShortText result = {0};
  assert(size < sizeof result.text);
  for (size_t at = 0; at < size; at++) result.text[at] = unit[at % strlen(unit)];
  return result;
}

// Returns as many whole copies of the pattern as fit in the largest chunk, until the next call.
static upload_Bytes fill_block(upload_Bytes pattern) {
  static uint8_t block[max_chunk_size];
  size_t size = 0;
  for (; size + pattern.size <= sizeof block; size += pattern.size) {
    memcpy(block + size, pattern.data, pattern.size);
  }

  return (upload_Bytes){block, size};
}

// Returns the same bytes each time.
static upload_Bytes random_block(void) {
  static uint8_t block[max_chunk_size];
  srand(1);
  for (size_t at = 0; at < sizeof block; at++) block[at] = (uint8_t)rand();
  return (upload_Bytes){block, sizeof block};
}

// `parts` counts the ones that ended.
typedef struct { uint64_t parts, content_bytes; } Totals;

static upload_Reply add_to_totals(void *context, const upload_Event *event) {
  Totals *totals = context;
  if (event->kind == upload_Event_content) totals->content_bytes += event->content.size;
  if (event->kind == upload_Event_part_end) totals->parts++;
  return upload_Reply_proceed;
}

typedef struct {
  const char *boundary;
  upload_Splitter splitter;
  Totals totals;
} Form;

// `limits` may be NULL.
static Form begin_form(const char *boundary, const upload_Limits *limits) {
  ShortText type = format("multipart/form-data; boundary=%s", boundary);
  upload_SplitterOrProblem made =
    limits ? upload_Splitter_with_limits(TEXT(type.text), upload_default_max_header_bytes, limits)
           : upload_Splitter_new(TEXT(type.text), upload_default_max_header_bytes);
  assert(made.kind == upload_SplitterOrProblem_ok);
  return (Form){.boundary = boundary, .splitter = made.ok};
}

static upload_ProgressOrProblem try_push(Form *form, upload_Bytes chunk) {
  return upload_Splitter_push(&form->splitter, chunk, add_to_totals, &form->totals);
}

static void push(Form *form, upload_Bytes chunk) {
  upload_ProgressOrProblem pushed = try_push(form, chunk);
  assert(pushed.kind == upload_ProgressOrProblem_ok && (size_t)pushed.ok.used == chunk.size);
}

static void push_blocks(Form *form, upload_Bytes block, uint64_t blocks, size_t chunk_size) {
  for (uint64_t sent = 0; sent < blocks; sent++) {
    for (size_t at = 0; at < block.size; at += chunk_size) {
      size_t size = block.size - at < chunk_size ? block.size - at : chunk_size;
      push(form, (upload_Bytes){block.data + at, size});
    }
  }
}

// Sends the closing boundary, and checks that the form is accepted with these totals.
static void end_form(Form *form, Totals wanted) {
  ShortText closing = format("\r\n--%s--", form->boundary);
  push(form, TEXT(closing.text));
  assert(upload_Splitter_finish(&form->splitter).kind == upload_NothingOrProblem_ok);
  upload_drop_Splitter(&form->splitter);
  assert(form->totals.parts == wanted.parts && form->totals.content_bytes == wanted.content_bytes);
}

static double print_speed(const char *title, uint64_t bytes, clock_t start) {
  double seconds = (double)(clock() - start) / CLOCKS_PER_SEC;
  double speed = bytes / seconds / 1e6;
  printf("%-36s %8.0f MB/s\n", title, speed);
  return speed;
}

// ---- Content and parts ----

// Begins a part, and then sends `megabytes` of the pattern again and again. One copy of it should
// add `each` to the totals.
static double time_pattern(const char *title, const char *boundary, upload_Bytes pattern,
                           Totals each, uint64_t megabytes, size_t chunk_size) {
  upload_Bytes block = fill_block(pattern);
  uint64_t blocks = (megabytes << 20) / block.size, copies = blocks * (block.size / pattern.size);
  Form form = begin_form(boundary, NULL);
  clock_t start = clock();

  // The part has one byte first, so that the pattern doesn't start at the beginning of a line.
  ShortText first_part = format("--%s\r\n" HEAD "\r\n\r\n!", boundary);
  push(&form, TEXT(first_part.text));
  push_blocks(&form, block, blocks, chunk_size);
  end_form(&form, (Totals){1 + copies * each.parts, 1 + copies * each.content_bytes});
  return print_speed(title, blocks * block.size, start);
}

// The same, for a pattern that's all content.
static double time_content(const char *title, const char *boundary, upload_Bytes pattern,
                           uint64_t megabytes, size_t chunk_size) {
  return time_pattern(title, boundary, pattern, (Totals){0, pattern.size}, megabytes, chunk_size);
}

static void test_a_large_file_arrives_whole(void) {
  upload_Bytes noise = random_block();
  time_content("a 5 GiB file", BOUNDARY, noise, 5 << 10, max_chunk_size);
  time_content("a file in 1,460-byte chunks", BOUNDARY, noise, 256, 1460);
  time_content("a file in 1-byte chunks", BOUNDARY, noise, 8, 1);
}

static void test_content_that_looks_like_boundaries_arrives_whole(void) {
  time_content("only carriage returns", BOUNDARY, TEXT("\r"), 128, max_chunk_size);
  time_content("nearly boundaries", BOUNDARY, TEXT("\r\n--" BOUNDARY "-!"), 128, max_chunk_size);
  time_content("nearly boundaries, a short one", "b", TEXT("\r\n--b!"), 64, max_chunk_size);

  // This line is one dash short of a delimiter, so it only stops matching at its end.
  ShortText dashes = repeat("-", max_boundary_size), line = format("\r\n-%s", dashes.text);
  time_content("nearly boundaries, a long one", dashes.text, TEXT(line.text), 64, max_chunk_size);
  time_content("the same in 1-byte chunks", dashes.text, TEXT(line.text), 1, 1);
  time_content("a long boundary, and only returns", dashes.text, TEXT("\r"), 64, max_chunk_size);
}

static void test_a_million_small_fields_arrive(void) {
  Totals each = {1, strlen("value")};
  time_pattern("a million small fields", BOUNDARY, TEXT(SMALL_FIELD), each, 96, max_chunk_size);
}

static void test_headers_full_of_parameters_are_read(void) {
  // The last ten bytes are kept for one more parameter, and the end of the part.
  static char part[upload_default_max_header_bytes] = "\r\n--b\r\n" HEAD;
  while (strlen(part) < sizeof part - 10) strcat(part, ";a=1");
  strcat(part, "\r\n\r\nv");
  time_pattern("headers full of parameters", "b", TEXT(part), (Totals){1, 1}, 16, max_chunk_size);
}

// ---- Hostile boundaries ----

// What comes after a delimiter: either text that makes it content, or a part that has one byte.
typedef struct {
  const char *text;
  bool is_part;
} Ending;

// Sends one delimiter after another, each with this ending.
static double time_delimiters(Ending ending, size_t boundary_size, size_t chunk_size) {
  ShortText boundary = repeat("b", boundary_size);
  ShortText pattern = format("\r\n--%s%s", boundary.text, ending.text);
  ShortText title = format("%s of %zu, in chunks of %zu", ending.is_part ? "whole" : "nearly",
                           boundary_size, chunk_size);
  Totals each = ending.is_part ? (Totals){1, 1} : (Totals){0, strlen(pattern.text)};
  return time_pattern(title.text, boundary.text, TEXT(pattern.text), each, 4, chunk_size);
}

// The client chooses the boundary and the chunks. No choice may make a byte cost much more than it
// does with a usual boundary and the smallest chunks.
static void test_no_boundary_makes_a_body_slow(void) {
  const Ending endings[] = {
    {.text = "!", .is_part = false},
    {.text = "-!", .is_part = false},
    {.text = "\r\n" HEAD "\r\n\r\nv", .is_part = true},
    {.text = " \t\r\n" HEAD "\r\n\r\nv", .is_part = true},
  };
  const size_t sizes[] = {max_boundary_size / 2, max_boundary_size};
  for (size_t ending = 0; ending < COUNT(endings); ending++) {
    double usual_speed = time_delimiters(endings[ending], usual_boundary_size, 1);
    for (size_t size = 0; size < COUNT(sizes); size++) {
      for (size_t chunk = 0; chunk < COUNT(chunk_sizes); chunk++) {
        double speed = time_delimiters(endings[ending], sizes[size], chunk_sizes[chunk]);
        assert(speed > usual_speed / max_slowdown);
      }
    }
  }
}

// Sends opening text that keeps coming within a byte of the boundary. The boundary string is a stem
// that repeats `unit`, and then a `!`. The text is many copies of `gap`, `--` and the stem.
static double time_opening(const char *unit, const char *gap, size_t stem_size, size_t chunk_size) {
  ShortText stem = repeat(unit, stem_size), boundary = format("%s!", stem.text);
  ShortText near_miss = format("%s--%s", gap, stem.text);
  upload_Bytes block = fill_block(TEXT(near_miss.text));
  uint64_t blocks = 64;

  // Making the splitter is timed too, since that prepares the search.
  clock_t start = clock();
  Form form = begin_form(boundary.text, NULL);
  push_blocks(&form, block, blocks, chunk_size);
  end_form(&form, (Totals){0, 0});

  ShortText title = format("opening of %zu, in chunks of %zu", stem_size, chunk_size);
  return print_speed(title.text, blocks * block.size, start);
}

static void check_opening_speed(const char *unit, const char *gap) {
  // The longer stem leaves just room for the `!`, and ends on a whole "a--". The shorter ends on
  // an "a", which the next two dashes complete. With no gap, the text then never stops repeating
  // that unit, so a search has a long match to fall back on after each miss.
  const size_t stem_sizes[] = {max_boundary_size - 3, max_boundary_size - 1};
  double usual_speed = time_opening(unit, gap, usual_boundary_size, 1);
  for (size_t size = 0; size < COUNT(stem_sizes); size++) {
    for (size_t chunk = 0; chunk < COUNT(chunk_sizes); chunk++) {
      double speed = time_opening(unit, gap, stem_sizes[size], chunk_sizes[chunk]);
      assert(speed > usual_speed / max_slowdown);
    }
  }
}

static void test_no_boundary_makes_opening_text_slow(void) {
  // With its two dashes, the boundary overlaps itself at every byte, at every third, or not at all.
  const char *units[] = {"-", "a--", "b"};

  // The near misses run together, or are broken up, or each begins a line as a boundary would.
  const char *gaps[] = {"", "?", "\r\n"};
  for (size_t unit = 0; unit < COUNT(units); unit++) {
    for (size_t gap = 0; gap < COUNT(gaps); gap++) check_opening_speed(units[unit], gaps[gap]);
  }
}

// ---- Limits ----

static const char first_field[] = "--" BOUNDARY "\r\n" HEAD "\r\n\r\n";

// Begins a field, and then pushes the block again and again until it's refused with `problem`.
static Totals push_until_refused(upload_Limits limits, upload_Bytes block, upload_Problem problem) {
  Form form = begin_form(BOUNDARY, &limits);
  upload_ProgressOrProblem pushed = try_push(&form, TEXT(first_field));
  for (int pushes = 0; pushed.kind == upload_ProgressOrProblem_ok; pushes++) {
    assert(pushes < 1000000);  // Otherwise a limit that's never reached would hang the test.
    pushed = try_push(&form, block);
  }

  assert(pushed.failed == problem);
  upload_drop_Splitter(&form.splitter);
  return form.totals;
}

static void test_limits_beyond_32_bits(void) {
  upload_Bytes noise = random_block();
  uint64_t most = (UINT64_C(5) << 30) + 1;
  upload_Limits field = {.max_field_bytes = {true, most}};
  assert(push_until_refused(field, noise, upload_Problem_field_too_large).content_bytes == most);
  upload_Limits body = {.max_body_bytes = {true, strlen(first_field) + most}};
  assert(push_until_refused(body, noise, upload_Problem_body_too_large).content_bytes == most);
}

// Gives `count` other names a limit each, and sends small fields until there are too many.
static double time_named_limits(size_t count) {
  char (*names)[24] = malloc(count * sizeof *names);
  upload_NamedLimit *named = malloc(count * sizeof *named);
  for (size_t index = 0; index < count; index++) {
    sprintf(names[index], "%zu", index);
    named[index] = (upload_NamedLimit){TEXT(names[index]), 0};
  }

  uint64_t parts = 300000;
  upload_Limits limits = {.max_parts = {true, parts}, .named = {named, count}};
  clock_t start = clock();
  Totals totals = push_until_refused(limits, TEXT(SMALL_FIELD), upload_Problem_too_many_parts);
  assert(totals.parts == parts);
  free(names);
  free(named);

  ShortText title = format("small fields, with %zu named", count);
  return print_speed(title.text, parts * strlen(SMALL_FIELD), start);
}

static void test_a_long_list_of_names_is_not_slow(void) {
  assert(time_named_limits(100000) > time_named_limits(1) / max_slowdown);
}

// ---- Memory ----

// Returns how much memory a request holds before any of its body has come.
static size_t bytes_held_for(upload_Bytes content_type) {
  upload_Heap heap = {0};
  assert(upload_TRY(&heap, upload_Splitter_new(content_type, 100)) == upload_RETURNED);
  size_t size = heap.size;
  upload_free_heap(&heap);
  return size;
}

// Puts longer and longer runs of `filler` at the `%s` of a Content-Type. They go far beyond the
// longest boundary string, since a client can send one that's refused.
static void check_memory_held(const char *layout, char filler) {
  enum { max_run_size = 1 << 16 };
  static char run[max_run_size + 1], content_type[max_run_size + 100];
  for (size_t size = 1; size <= max_run_size; size *= 2) {
    memset(run, filler, size);
    run[size] = 0;
    sprintf(content_type, layout, run);
    assert(bytes_held_for(TEXT(content_type)) < 16 << 10);
  }
}

// Whatever makes a Content-Type long, the request is either refused or holds little memory.
static void test_no_content_type_takes_much_memory(void) {
  const char *layouts[] = {
    "multipart/form-data; boundary=%s",
    "multipart/form-data; boundary=\"%s\"",
    "multipart/form-data; boundary=b%s",
    "multipart/form-data; a=%s; boundary=b",
  };

  // A letter is kept, a space may be trimmed, a backslash may escape, and a semicolon may separate.
  const char fillers[] = {'x', ' ', '\\', ';'};
  for (size_t filler = 0; filler < COUNT(fillers); filler++) {
    for (size_t layout = 0; layout < COUNT(layouts); layout++) {
      check_memory_held(layouts[layout], fillers[filler]);
    }
  }
}

static long peak_kilobytes(void) {
  struct rusage usage;
  getrusage(RUSAGE_SELF, &usage);
  return usage.ru_maxrss;
}

static void test_all_of_that_took_little_memory(long kilobytes_before) {
  assert(peak_kilobytes() - kilobytes_before < 4096);
}

int main(void) {
  long kilobytes_before = peak_kilobytes();
  test_a_large_file_arrives_whole();
  test_content_that_looks_like_boundaries_arrives_whole();
  test_no_content_type_takes_much_memory();
  test_no_boundary_makes_a_body_slow();
  test_no_boundary_makes_opening_text_slow();
  test_a_million_small_fields_arrive();
  test_headers_full_of_parameters_are_read();
  test_limits_beyond_32_bits();
  test_all_of_that_took_little_memory(kilobytes_before);

  // This comes after the test of memory. A long list takes some, but the server chooses it.
  test_a_long_list_of_names_is_not_slow();
}

// Tests what only a C caller can see. It's built with a sanitizer, which reports leaks.
#include "upload.h"

#include <assert.h>
#include <pthread.h>
#include <stddef.h>
#include <stdio.h>
#include <stdlib.h>
#include <string.h>

static const char body[] =
  "--xyz\r\nContent-Disposition: form-data; name=a\r\n\r\none\r\n--xy\r\n"
  "--xyz\r\nContent-Disposition: form-data; name=skipped\r\n\r\ntwo\r\n"
  "--xyz\r\nContent-Disposition: form-data; name=c; filename=\"d/e.txt\"\r\n"
  "Content-Type: text/plain\r\n\r\nthree\r\n"
  "--xyz--";
static const char expected[] = "<a>one\r\n--xy</><skipped><c e.txt text/plain>three</>";
enum { body_size = sizeof body - 1 };

// A server may have stored or logged these numbers.
static_assert(upload_Problem_not_form_data == 0 && upload_Problem_bad_content_type == 1 &&
                upload_Problem_bad_header == 2 && upload_Problem_bad_disposition == 3 &&
                upload_Problem_headers_too_large == 4 && upload_Problem_bad_boundary_line == 5 &&
                upload_Problem_incomplete == 6 && upload_Problem_damaged_first_boundary == 7 &&
                upload_Problem_body_too_large == 8 && upload_Problem_too_many_parts == 9 &&
                upload_Problem_file_too_large == 10 && upload_Problem_field_too_large == 11 &&
                upload_Problem_bad_limit == 12 && upload_Problem_encoded_part == 13,
              "a problem's number has changed");

// A server may give its limits by position, so a new one goes at the end.
static_assert(offsetof(upload_Limits, named) == 4 * sizeof(upload_IntOrNone), "a limit has moved");

static upload_Bytes bytes_of(const char *text) {
  return (upload_Bytes){(const uint8_t *)text, strlen(text)};
}

static upload_Splitter new_splitter(void) {
  upload_SplitterOrProblem made =
    upload_Splitter_new(bytes_of("multipart/form-data; boundary=xyz"), 200);
  assert(made.kind == upload_SplitterOrProblem_ok);
  return made.ok;
}

typedef struct {
  upload_Splitter splitter;
  upload_Reply reply;  // The answer to every event, apart from the part that's skipped.
  size_t used;
  char shown[sizeof expected];
} Connection;

static void show(Connection *connection, const char *before, const void *data, size_t size) {
  assert(strlen(connection->shown) + strlen(before) + size < sizeof connection->shown);
  strncat(strcat(connection->shown, before), data, size);
}

static upload_Reply on_event(void *context, const upload_Event *event) {
  Connection *connection = context;
  if (event->kind == upload_Event_content) {
    show(connection, "", event->content.data, event->content.size);
  } else if (event->kind == upload_Event_part_end) {
    show(connection, "</>", "", 0);
  } else {
    const upload_Part *part = &event->part_begin;
    show(connection, "<", part->name.data, part->name.size);
    if (part->is_file) {
      assert(part->file_name.is_some && part->content_type.is_some);
      show(connection, " ", part->file_name.value.data, part->file_name.value.size);
      show(connection, " ", part->content_type.value.data, part->content_type.value.size);
    }

    show(connection, ">", "", 0);
    if (part->name.size == 7 && !memcmp(part->name.data, "skipped", 7)) return upload_Reply_skip;
  }

  return connection->reply;
}

// Pushes the next bytes from a buffer that's wiped and freed afterward, as a server's would be.
static void push_next(Connection *connection, size_t size) {
  if (size > body_size - connection->used) size = body_size - connection->used;
  uint8_t *chunk = memcpy(malloc(size), body + connection->used, size);
  upload_ProgressOrProblem pushed =
    upload_Splitter_push(&connection->splitter, (upload_Bytes){chunk, size}, on_event, connection);
  explicit_bzero(chunk, size);
  free(chunk);

  assert(pushed.kind == upload_ProgressOrProblem_ok);
  assert(pushed.ok.is_paused || (size_t)pushed.ok.used == size);
  connection->used += pushed.ok.used;
}

// Serves one connection for each chunk size, a push at a time and in turn.
static void *serve_connections(void *reply) {
  Connection connections[body_size];
  for (size_t i = 0; i < body_size; i++) {
    connections[i] = (Connection){.splitter = new_splitter(), .reply = *(upload_Reply *)reply};
  }

  for (bool is_busy = true; is_busy;) {
    is_busy = false;
    for (size_t i = 0; i < body_size; i++) {
      if (connections[i].used < body_size) push_next(&connections[i], i + 1);
      is_busy |= connections[i].used < body_size;
    }
  }

  for (size_t i = 0; i < body_size; i++) {
    assert(upload_Splitter_finish(&connections[i].splitter).kind == upload_NothingOrProblem_ok);
    assert(!strcmp(connections[i].shown, expected));
    upload_drop_Splitter(&connections[i].splitter);
  }

  return NULL;
}

static void test_connections_on_several_threads(void) {
  upload_Reply replies[] = {
    upload_Reply_proceed, upload_Reply_pause, upload_Reply_proceed, upload_Reply_pause};
  pthread_t threads[4];
  for (int i = 0; i < 4; i++) {
    assert(!pthread_create(&threads[i], NULL, serve_connections, &replies[i]));
  }

  for (int i = 0; i < 4; i++) assert(!pthread_join(threads[i], NULL));
}

static void test_a_connection_that_drops_anywhere(void) {
  for (size_t size = 0; size < body_size; size++) {
    Connection connection = {.splitter = new_splitter(), .reply = upload_Reply_proceed};
    push_next(&connection, size);
    upload_NothingOrProblem finished = upload_Splitter_finish(&connection.splitter);
    assert(finished.kind == upload_NothingOrProblem_failed);
    assert(finished.failed == upload_Problem_incomplete);
    upload_drop_Splitter(&connection.splitter);
  }
}

static void test_a_skip_during_a_pause(void) {
  Connection connection = {.splitter = new_splitter(), .reply = upload_Reply_pause};
  while (connection.used < body_size) {
    push_next(&connection, 1);
    if (!strcmp(connection.shown, "<a>on")) upload_Splitter_skip_part(&connection.splitter);
  }

  assert(upload_Splitter_finish(&connection.splitter).kind == upload_NothingOrProblem_ok);
  assert(!strcmp(connection.shown, "<a>on<skipped><c e.txt text/plain>three</>"));
  upload_drop_Splitter(&connection.splitter);
}

static void test_null_for_empty_bytes(void) {
  upload_Bytes nothing = {NULL, 0};
  upload_SplitterOrProblem made = upload_Splitter_new(nothing, 200);
  assert(made.kind == upload_SplitterOrProblem_failed);
  assert(made.failed == upload_Problem_not_form_data);

  Connection connection = {.splitter = new_splitter()};
  upload_ProgressOrProblem pushed =
    upload_Splitter_push(&connection.splitter, nothing, on_event, &connection);
  assert(pushed.kind == upload_ProgressOrProblem_ok && pushed.ok.used == 0 && !pushed.ok.is_paused);
  upload_drop_Splitter(&connection.splitter);
}

static void test_the_range_of_max_header_bytes(void) {
  int64_t limits[] = {0, INT64_C(1) << 56};
  for (int i = 0; i < 2; i++) {
    upload_SplitterOrProblem made =
      upload_Splitter_new(bytes_of("multipart/form-data; boundary=xyz"), limits[i]);
    assert(made.kind == upload_SplitterOrProblem_ok);
    upload_drop_Splitter(&made.ok);
  }
}

static void test_a_refused_body(void) {
  Connection connection = {.splitter = new_splitter()};
  upload_Bytes chunk = bytes_of("--xyz\r\nContent-Type: text/plain\r\n\r\n");
  upload_ProgressOrProblem pushed =
    upload_Splitter_push(&connection.splitter, chunk, on_event, &connection);
  assert(pushed.kind == upload_ProgressOrProblem_failed);
  assert(pushed.failed == upload_Problem_bad_disposition);
  upload_drop_Splitter(&connection.splitter);
}

static upload_SplitterOrProblem with_limits(upload_Limits limits) {
  return upload_Splitter_with_limits(bytes_of("multipart/form-data; boundary=xyz"), 200, &limits);
}

static void test_the_range_of_each_limit(void) {
  int64_t values[] = {INT64_MIN, -1, (INT64_C(1) << 56) + 1, INT64_MAX};
  for (int i = 0; i < 4; i++) {
    upload_IntOrNone limit = {true, values[i]};
    upload_NamedLimit named = {bytes_of("a"), values[i]};
    upload_Limits kinds[] = {
      {.max_body_bytes = limit}, {.max_parts = limit}, {.max_file_bytes = limit},
      {.max_field_bytes = limit}, {.named = {&named, 1}}, {.max_file_name_bytes = limit}};
    for (int j = 0; j < 6; j++) {
      upload_SplitterOrProblem made = with_limits(kinds[j]);
      if (values[i] < 0) {
        assert(made.kind == upload_SplitterOrProblem_failed);
        assert(made.failed == upload_Problem_bad_limit);
        continue;
      }

      assert(made.kind == upload_SplitterOrProblem_ok);
      Connection connection = {.splitter = made.ok};
      push_next(&connection, body_size);
      assert(upload_Splitter_finish(&connection.splitter).kind == upload_NothingOrProblem_ok);
      assert(!strcmp(connection.shown, expected));
      upload_drop_Splitter(&connection.splitter);
    }
  }
}

static void test_a_shortened_file_name(void) {
  upload_SplitterOrProblem made = with_limits((upload_Limits){.max_file_name_bytes = {true, 3}});
  assert(made.kind == upload_SplitterOrProblem_ok);
  Connection connection = {.splitter = made.ok};
  push_next(&connection, body_size);
  assert(upload_Splitter_finish(&connection.splitter).kind == upload_NothingOrProblem_ok);
  assert(!strcmp(connection.shown, "<a>one\r\n--xy</><skipped><c e_t text/plain>three</>"));
  upload_drop_Splitter(&connection.splitter);
}

static void test_the_splitter_keeps_its_own_copy_of_the_names(void) {
  char *name = strdup("c");
  upload_NamedLimit *named = calloc(2, sizeof *named);  // The second name is NULL, so it's empty.
  named[0] = (upload_NamedLimit){bytes_of(name), 2};
  upload_SplitterOrProblem made = with_limits((upload_Limits){.named = {named, 2}});
  assert(made.kind == upload_SplitterOrProblem_ok);
  explicit_bzero(name, 1);
  explicit_bzero(named, sizeof *named);
  free(name);
  free(named);

  Connection connection = {.splitter = made.ok};
  upload_ProgressOrProblem pushed =
    upload_Splitter_push(&connection.splitter, bytes_of(body), on_event, &connection);
  assert(pushed.kind == upload_ProgressOrProblem_failed);
  assert(pushed.failed == upload_Problem_file_too_large);
  assert(!strcmp(connection.shown, "<a>one\r\n--xy</><skipped><c e.txt text/plain>th"));
  upload_drop_Splitter(&connection.splitter);
}

int main(void) {
  test_connections_on_several_threads();
  test_a_connection_that_drops_anywhere();
  test_a_skip_during_a_pause();
  test_null_for_empty_bytes();
  test_the_range_of_max_header_bytes();
  test_a_refused_body();
  test_the_range_of_each_limit();
  test_a_shortened_file_name();
  test_the_splitter_keeps_its_own_copy_of_the_names();
  puts("test_library: passed");
}

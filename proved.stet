// What must never happen to someone's upload, in the sender's terms. The splitter is proved to
// follow parse/body.stet, so these check that file against rules that weren't drawn from it.

import ./parse/body { Body, first_start }
import ./parse/boundary { Ending, is_delimiter }

// My file is never cut short or run into the next part, however much of a boundary it has, so long
// as none of its lines begins with the whole of one.
pub proof fn file_is_whole(body: Body, start: Int, file: [u8], ending: Ending) {
  spec lines = "\r\n".bytes + file

  require is_delimiter(body.delimiter)
  require body.has(lines + body.delimiter + ending.text.bytes, start - 2)
  require every at in 0..lines.size { not appears_at(lines, body.delimiter, at) }

  claim body.content(start) == file and body.boundary(start) == start + file.size

  end = start + file.size
  found = body.boundary(start)
  if found < end {
    // A delimiter has only one carriage return, so it can't run on into the real one.
    prove found + body.delimiter.size <= end

    prove appears_at(lines, body.delimiter, found - start + 2)
  }
}

// If my form is accepted, nothing that was ignored before its first boundary had that boundary in
// it, so no part of mine was taken for opening text.
pub proof fn no_boundary_is_ignored(sent: [u8], boundary: [u8], max_header_bytes: Int) {
  spec body = Body.of(sent, boundary, max_header_bytes)

  require body.problem() is none

  claim every at in first_start..body.boundary(first_start) + 2 {
    not body.has("--".bytes + boundary, at)
  }

  first = body.boundary(first_start)
  prove body.has(body.marker(), first + 2)
  marker = body.find_marker(first_start)
  prove marker <= first + 2 and body.may_have_boundary(marker - 2)
  prove if marker < first + 2 { body.has_boundary(marker - 2) }
}

// I'm never told that my first boundary is damaged if the text before it doesn't have it.
pub proof fn other_opening_text_is_allowed(sent: [u8], boundary: [u8], max_header_bytes: Int) {
  spec body = Body.of(sent, boundary, max_header_bytes)
  spec first = body.boundary(first_start)

  require every at in first_start..first + 2 { not body.has("--".bytes + boundary, at) }

  claim not body.has_damaged_start()

  prove body.marker() == "--".bytes + boundary
  if first == body.bytes.size { return }
  prove body.has(body.marker(), first + 2)
}

// A body that has no closing boundary is never accepted.
pub proof fn needs_closing_boundary(body: Body) {
  require body.problem() is none
  claim any at in 0..body.bytes.size { body.has(body.delimiter + "--".bytes, at) }

  closes_from(body, first_start)
}

proof fn closes_from(body: Body, start: Int) {
  require start >= first_start, body.problem_from(start) is none
  decreases body.bytes.size - start
  claim any at in 0..body.bytes.size { body.has(body.delimiter + "--".bytes, at) }

  if not body.is_last(start) { closes_from(body, body.next_start(start)) }
}

// If my connection drops, I'm never told that my form was malformed.
pub proof fn cut_form_is_incomplete(body: Body, size: Int) {
  spec cut = Body { ..body, bytes: body.bytes[..size] }

  require body.problem() is none, first_start <= size <= body.bytes.size

  claim cut.problem() is none | some(:incomplete)

  cut_start_is_good(body, cut)
  is_incomplete_from(body, cut, first_start)
}

proof fn cut_start_is_good(body: Body, cut: Body) {
  require cut.bytes.is_prefix_of(body.bytes), cut.delimiter == body.delimiter
  require not body.has_damaged_start()
  claim not cut.has_damaged_start()

  at = cut.find_marker(first_start)
  if at == cut.bytes.size { return }

  prove body.has(body.marker(), at)
  first = body.find_marker(first_start)
  prove cut.has(cut.marker(), first)
}

proof fn is_incomplete_from(body: Body, cut: Body, start: Int) {
  spec size = cut.bytes.size

  require cut.bytes.is_prefix_of(body.bytes), cut.delimiter == body.delimiter
  require cut.max_header_bytes == body.max_header_bytes
  require first_start <= start <= size, body.problem_from(start) is none
  decreases size - start

  claim cut.problem_from(start) is none | some(:incomplete)

  // The cut comes before this section's boundary, so the body is incomplete.
  if cut.boundary(start) == size { return }

  // Otherwise each has the other's boundary.
  prove body.has_boundary(cut.boundary(start))
  prove cut.has_boundary(body.boundary(start))

  // So the two find the same one, and agree as far as the cut.
  prove cut.boundary(start) == body.boundary(start)
  prove cut.is_last(start) == body.is_last(start)
  prove every at in 0..size - 3 { cut.has("\r\n\r\n", at) == body.has("\r\n\r\n", at) }
  if cut.has_headers(start) and cut.next_start(start) <= size {
    is_incomplete_from(body, cut, cut.next_start(start))
  }
}

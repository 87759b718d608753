// What must never happen to someone's upload, in the sender's terms. The splitter is proved to
// follow parse/body.stet, so these check that file against rules that weren't drawn from it.

import ./parse/body { Body, first_start }
import ./parse/boundary { Ending, is_delimiter }

// My file is never cut short or run into the next part, however much of a boundary it has, so long
// as none of its lines begins with the whole of one.
pub proof fn file_is_whole(body: Body, start: Int, file: [u8], ending: Ending) {
  spec lines = "\r\n".bytes + file

  require is_delimiter(body.delimiter)
  require body.has(lines + body.delimiter + ending.text.bytes, start - 2)
  require every at in 0..lines.size { not appears_at(lines, body.delimiter, at) }

  claim body.content(start) == file and body.boundary(start) == start + file.size

  end = start + file.size
  found = body.boundary(start)
  prove body.between(start - 2, end) == lines
  prove body.has(body.delimiter + ending.text.bytes, end)
  prove body.has_boundary(end)
  if found < end {
    prove body.has(body.delimiter, found)

    // A delimiter has only one carriage return, so it can't run on into the real one.
    prove found + body.delimiter.size <= end by {
      prove body.bytes[end] == '\r'
      if end < found + body.delimiter.size { prove body.delimiter[end - found] == '\r' }
    }

    prove appears_at(lines, body.delimiter, found - start + 2)
  }
}

// A body that has no closing boundary is never accepted.
pub proof fn needs_closing_boundary(body: Body) {
  require body.problem() is none
  claim any at in 0..body.bytes.size { body.has(body.delimiter + "--".bytes, at) }

  closes_from(body, first_start)
}

proof fn closes_from(body: Body, start: Int) {
  require start >= first_start, body.problem_from(start) is none
  decreases body.bytes.size - start
  claim any at in 0..body.bytes.size { body.has(body.delimiter + "--".bytes, at) }

  if body.is_last(start) {
    prove body.has(body.delimiter, body.boundary(start))
    prove body.has(body.delimiter + "--".bytes, body.boundary(start))
  } else {
    closes_from(body, body.next_start(start))
  }
}

// If my connection drops, I'm never told that my form was malformed.
pub proof fn cut_form_is_incomplete(body: Body, size: Int) {
  spec cut = Body { ..body, bytes: body.bytes[..size] }

  require body.problem() is none, first_start <= size <= body.bytes.size

  claim cut.problem() is none | some(:incomplete)

  is_incomplete_from(body, cut, first_start)
}

proof fn is_incomplete_from(body: Body, cut: Body, start: Int) {
  spec size = cut.bytes.size

  require cut.bytes.is_prefix_of(body.bytes), cut.delimiter == body.delimiter
  require cut.max_header_bytes == body.max_header_bytes
  require first_start <= start <= size, body.problem_from(start) is none
  decreases size - start

  claim cut.problem_from(start) is none | some(:incomplete)

  prove body.problem_in(start) is none
  if cut.boundary(start) == size {
    prove cut.problem_in(start) == :incomplete
    return
  }

  prove body.has_boundary(cut.boundary(start))
  prove cut.has_boundary(body.boundary(start))
  prove cut.boundary(start) == body.boundary(start)
  prove cut.is_last(start) == body.is_last(start)
  prove cut.line_end(start) == min(body.line_end(start), size)
  prove every at in 0..size - 3 { cut.has("\r\n\r\n", at) == body.has("\r\n\r\n", at) }
  if cut.is_last(start) {
    prove cut.problem_in(start) is none
  } else if not cut.has_headers(start) {
    prove cut.problem_in(start) == :incomplete
  } else if cut.next_start(start) > size {
    prove not cut.has("\r\n\r\n", body.next_start(start) - 4)
    prove body.next_start(start) > size
    prove cut.problem_in(start) == :incomplete
  } else {
    prove cut.next_start(start) == body.next_start(start)
    prove cut.headers(start) == body.headers(start)
    prove cut.problem_in(start) is none
    is_incomplete_from(body, cut, cut.next_start(start))
  }
}

// What a whole body means, however it's cut into chunks. Only proofs use this.
//
// A body is a series of *sections*. Each has content, then a boundary's line, and then the next
// part's headers. The first section's content is the text before the first boundary, and the last
// section has the closing boundary. A section is named by `start`, the position of its first byte.

import ./boundary { Ending, may_be_boundary }
import ./headers
import ./problem { Problem }

// `bytes` has a line break in front of what was sent, so that every section comes after one.
pub spec data Body { bytes: [u8], delimiter: [u8], max_header_bytes: Int }

pub const first_start = 2

pub spec fn Body.of(sent: [u8], boundary: [u8], max_header_bytes: Int) -> Body {
  Body { bytes: "\r\n".bytes + sent, delimiter: "\r\n--".bytes + boundary, max_header_bytes }
}

pub spec fn Body.has(self, text: [u8], at: Int) -> Bool { appears_at(@bytes, text, at) }

pub spec fn Body.has_boundary(self, at: Int) -> Bool {
  any ending: Ending { @has(@delimiter + ending.text.bytes, at) }
}

pub spec fn Body.may_have_boundary(self, at: Int) -> Bool {
  may_be_boundary(@delimiter, @between(at, @bytes.size))
}

// The two dashes and the boundary string.
pub spec fn Body.marker(self) -> [u8] { @delimiter[min(2, @delimiter.size)..] }

// Each of these four returns the first such position at or after `from`, or else the body's size.
pub spec fn Body.find_boundary(self, from: Int) -> Int {
  decreases @bytes.size - from
  claim min(from, @bytes.size) <= result <= @bytes.size
  claim result == @bytes.size or @has_boundary(result)
  claim every at in from..result { not @has_boundary(at) }

  if from >= @bytes.size { return @bytes.size }
  if @has_boundary(from) { from } else { @find_boundary(from + 1) }
}

pub spec fn Body.find_marker(self, from: Int) -> Int {
  decreases @bytes.size - from
  claim min(from, @bytes.size) <= result <= @bytes.size
  claim result == @bytes.size or @has(@marker(), result)
  claim every at in from..result { not @has(@marker(), at) }

  if from >= @bytes.size { return @bytes.size }
  if @has(@marker(), from) { from } else { @find_marker(from + 1) }
}

pub spec fn Body.find_non_blank(self, from: Int) -> Int {
  decreases @bytes.size - from
  claim min(from, @bytes.size) <= result <= @bytes.size
  claim @bytes.get(result) is not some(' ' | '\t')
  claim every at in from..result { @bytes.get(at) is some(' ' | '\t') }

  if from >= @bytes.size { return @bytes.size }
  if @bytes.get(from) is some(' ' | '\t') { @find_non_blank(from + 1) } else { from }
}

pub spec fn Body.find_blank_line(self, from: Int) -> Int {
  decreases @bytes.size - from
  claim min(from, @bytes.size) <= result <= @bytes.size
  claim result == @bytes.size or @has("\r\n\r\n", result)
  claim every at in from..result { not @has("\r\n\r\n", at) }

  if from >= @bytes.size { return @bytes.size }
  if @has("\r\n\r\n", from) { from } else { @find_blank_line(from + 1) }
}

// The bytes between two positions. It's empty if they're out of order or outside the body.
pub spec fn Body.between(self, from: Int, to: Int) -> [u8] {
  if 0 <= from <= to <= @bytes.size { @bytes[from..to] } else { [] }
}

// Where a section's boundary begins. It may use the line break that comes before the section.
pub spec fn Body.boundary(self, start: Int) -> Int { @find_boundary(start - 2) }

pub spec fn Body.content(self, start: Int) -> [u8] { @between(start, @boundary(start)) }

pub spec fn Body.delimiter_end(self, start: Int) -> Int { @boundary(start) + @delimiter.size }

pub spec fn Body.is_last(self, start: Int) -> Bool { @has("--", @delimiter_end(start)) }

// Where the boundary's line break should be, after any dashes and blanks.
pub spec fn Body.line_end(self, start: Int) -> Int {
  @find_non_blank(@delimiter_end(start) + if @is_last(start) { 2 } else { 0 })
}

pub spec fn Body.has_headers(self, start: Int) -> Bool {
  not @is_last(start) and @has("\r\n", @line_end(start))
}

pub spec fn Body.headers_start(self, start: Int) -> Int { @line_end(start) + 2 }

// Where the next section starts. That's past the body's end if the headers have no blank line.
pub spec fn Body.next_start(self, start: Int) -> Int { @find_blank_line(@line_end(start)) + 4 }

pub spec fn Body.headers(self, start: Int) -> [u8] {
  @between(@headers_start(start), min(@next_start(start), @bytes.size))
}

// How much of the body it takes to be sure that a section's content has ended, if it ever does.
pub spec fn Body.certain_end(self, start: Int) -> Int? {
  if @is_last(start) { return @delimiter_end(start) + 2 }
  if @has_headers(start) { @headers_start(start) } else { none }
}

// What's wrong with a section, if anything.
pub spec fn Body.problem_in(self, start: Int) -> Problem? {
  after_line = @between(@line_end(start), @bytes.size)
  if @is_last(start) {
    return if after_line.is_empty() or after_line[0] is '\r' | '\n' {
      none
    } else {
      :bad_boundary_line
    }
  }

  if not @has_headers(start) {
    return if after_line.is_prefix_of("\r") { :incomplete } else { :bad_boundary_line }
  }

  // No list can be longer than `max_items`.
  if @headers(start).size > min(@max_header_bytes, Size.max_items()) { return :headers_too_large }
  if @next_start(start) > @bytes.size { return :incomplete }
  if headers.read_part(@headers(start)) fails problem { problem } else { none }
}

// The first problem in this section or a later one.
pub spec fn Body.problem_from(self, start: Int) -> Problem? {
  decreases @bytes.size - start

  if @problem_in(start) is some(problem) { return problem }
  if @is_last(start) { none } else { @problem_from(@next_start(start)) }
}

// The first place that has the marker has to be a boundary, or the body has to end while it could
// be.
pub spec fn Body.has_damaged_start(self) -> Bool {
  opaque

  at = @find_marker(first_start)
  at < @bytes.size and not @may_have_boundary(at - 2)
}

// Why the body should be refused. It's none for a whole form that's well formed.
pub spec fn Body.problem(self) -> Problem? {
  if @has_damaged_start() { :damaged_first_boundary } else { @problem_from(first_start) }
}

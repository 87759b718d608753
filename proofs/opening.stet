// Why searching the text that's ignored finds a damaged first boundary, and nothing else.

part of upload

// Whether the search has seen the opening text as far as `end`, and no boundary can begin in that.
spec fn fits_opening(search: Search, body: Body, end: Int) -> Bool {
  search.pattern == body.marker()
    and body.marker().get(0) == '-'
    and search.seen == body.between(first_start, end)
    and every at in 0..end { not body.may_have_boundary(at) }
}

// What the scanner finds in the opening text either settles whether the first boundary is damaged,
// or leaves that to the search.
proof fn is_found_in_opening(before: Splitter, input: [u8], found: Found) {
  require before.scanner.may_find(input, found), before.state is :content

  spec (at, held) = (before.receipt.position, before.scanner.held)
  claim every body: Body {
    if before.expects(body, input) and before.opening is some(search) {
      match found {
        :content(size) => is_opening_text(body, search.seen + input[..size], at + size)
        :released(bytes) => is_opening_text(body, search.seen + bytes, at)
        :held => true
        :boundary(_, _) => not body.has_damaged_start()
      }
    }
  } by {
    match found {
      :content(size) => {
        rules_out(body, input, at, size)

        // No boundary can begin in this text, so a marker in it is damage.
        marker_is_damage(body, at + size)
      }
      :released(bytes) => { rules_out(body, held + input, at - held.size, held.size) }
      :held => {}
      :boundary(ending, _) => {
        prove body.has(body.delimiter + ending.text.bytes, at - held.size)
        start_is_good(body, at - held.size)
      }
    }
  }
}

spec fn is_opening_text(body: Body, text: [u8], end: Int) -> Bool {
  text == body.between(first_start, end)
    and every at in 0..end { not body.may_have_boundary(at) }
    and (body.has_damaged_start() or not occurs(body.marker(), text))
}

proof fn marker_is_damage(body: Body, end: Int) {
  require first_start <= end <= body.bytes.size
  require every at in 0..end { not body.may_have_boundary(at) }
  claim body.has_damaged_start() or not occurs(body.marker(), body.between(first_start, end))
}

proof fn start_is_good(body: Body, end: Int) {
  require is_delimiter(body.delimiter), body.marker().get(0) == '-', 0 <= end <= body.bytes.size
  require not occurs(body.marker(), body.between(first_start, end)), body.may_have_boundary(end)
  claim not body.has_damaged_start()

  at = body.find_marker(first_start)
  if at == body.bytes.size { return }

  // The marker isn't in the text before `end`. It has no carriage return, so it can't run on into
  // the delimiter either, and the first one is the delimiter's own.
  prove not appears_at(body.between(first_start, end), body.marker(), at - first_start)
  prove body.has(body.marker(), end + 2)
}

// Any damage in the bytes that have been read has been refused.
proof fn ends_undamaged(splitter: Splitter) {
  spec (at, held) = (splitter.receipt.position, splitter.scanner.held)
  claim every body: Body {
    if splitter.is_reading(body) and at == body.bytes.size and splitter.state is not :failed(_) {
      not body.has_damaged_start()
    }
  } by {
    if splitter.opening is not none { start_is_good(body, at - held.size) }
  }
}

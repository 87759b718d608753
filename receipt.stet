// What the server has been given, and what it should be given next. Only proofs use this.

part of upload

spec data Receipt {
  // The position in the Body that the splitter has read up to.
  position: Int = first_start,
  // Where it was at the latest `part_begin`.
  start: Int = first_start,
  // The bytes of all the `content` events since then.
  content: [u8] = [],
  // Whether a part has begun, and has neither ended nor been skipped.
  is_open: Bool = false,
}

spec fn Receipt.after_reading(self, size: Int) -> Receipt {
  Receipt { ..self, position: @position + size }
}

spec fn Receipt.after_event(self, event: Event) -> Receipt {
  match event {
    :part_begin(_) => Receipt { position: @position, start: @position, is_open: true }
    :content(bytes) => Receipt { ..self, content: @content + bytes }
    :part_end => Receipt { ..self, is_open: false }
  }
}

spec fn Receipt.after_skip(self) -> Receipt { Receipt { ..self, is_open: false } }

// Whether this is the right event to give the server now.
spec fn Receipt.is_due(self, body: Body, event: Event) -> Bool {
  if body.has_damaged_start() { return false }

  match event {
    // No part is left out or left open, and each is described by its own headers.
    :part_begin(part) => not @is_open
      and body.has_headers(@start)
      and @position == body.next_start(@start)
      and headers.read_part(body.headers(@start)) returns described
      and identical(described, part)
    // Content comes byte for byte, and in order.
    :content(bytes) =>
      @is_open and not bytes.is_empty() and (@content + bytes).is_prefix_of(body.content(@start))
    // A part only ends at its boundary, and after all of its content.
    :part_end =>
      @is_open and body.certain_end(@start) == @position and @content == body.content(@start)
  }
}

// Whether the server has been given all that could be known from the bytes that were read.
spec fn Receipt.is_up_to_date(self, body: Body) -> Bool {
  opaque

  owes_begin = body.has_headers(@start) and body.next_start(@start) <= @position
  owes_end = body.certain_end(@start) is some(end) and end <= @position

  // Before there's any content, a boundary could use the line break that ended the headers.
  owes_content = not may_be_boundary(
    body.delimiter,
    body.between(@start + @content.size, @position),
  )
    and not (@content.is_empty()
      and may_be_boundary(body.delimiter, body.between(@start - 2, @position)))

  not owes_begin and not (@is_open and (owes_end or owes_content))
}

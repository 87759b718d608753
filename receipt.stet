// What the server has been given, and what it should be given next. Only proofs use this.

part of upload

spec data Receipt {
  // The position in the Body that the splitter has read up to.
  position: Int = first_start,
  // Where it was at the latest `part_begin`.
  start: Int = first_start,
  // The bytes of all the `content` events since then.
  content: [u8] = [],
  // Whether a part has begun, and has neither ended nor been skipped.
  is_open: Bool = false,
  // How many parts have begun, and the latest of them.
  part_count: Int = 0,
  part: Part? = none,
}

spec fn Receipt.after_reading(self, size: Int) -> Receipt {
  Receipt { ..self, position: @position + size }
}

spec fn Receipt.after_event(self, event: Event) -> Receipt {
  match event {
    :part_begin(part) => Receipt {
      position: @position,
      start: @position,
      is_open: true,
      part_count: @part_count + 1,
      part,
    }
    :content(bytes) => Receipt { ..self, content: @content + bytes }
    :part_end => Receipt { ..self, is_open: false }
  }
}

spec fn Receipt.after_skip(self) -> Receipt { Receipt { ..self, is_open: false } }

// Whether this is the right event to give the server now.
spec fn Receipt.is_due(self, body: Body, limits: CheckedLimits, event: Event) -> Bool {
  if body.has_damaged_start() { return false }

  match event {
    // No part is left out or left open, and each is described by its own headers.
    :part_begin(part) => not @is_open
      and body.has_headers(@start)
      and @position == body.next_start(@start)
      and headers.read_part(body.headers(@start)) returns described
      and limits.gives(part, described)
    // Content comes byte for byte, and in order.
    :content(bytes) =>
      @is_open and not bytes.is_empty() and (@content + bytes).is_prefix_of(body.content(@start))
    // A part only ends at its boundary, and after all of its content.
    :part_end =>
      @is_open and body.certain_end(@start) == @position and @content == body.content(@start)
  }
}

// Whether all that was read and delivered is within the server's limits.
spec fn Receipt.is_within(self, limits: CheckedLimits) -> Bool {
  not exceeds(@position - first_start, limits.max_body_bytes)
    and not exceeds(@part_count, limits.max_parts)
    and not (@part is some(part) and exceeds(@content.size, limits.for_part(part)))
}

spec fn exceeds(amount: Int, limit: Int?) -> Bool { limit is some(most) and amount > most }

// Whether the latest part has delivered exactly as much as its limit allows, and has more.
spec fn Receipt.is_cut_by_limit(self, body: Body, limits: CheckedLimits) -> Bool {
  @part is some(part)
    and limits.for_part(part) is some(most)
    and @content.size == most < body.content(@start).size
}

// Whether this is a true reason to refuse the body now.
spec fn Receipt.may_refuse(self, body: Body, limits: CheckedLimits, problem: Problem) -> Bool {
  match problem {
    // All of the allowed bytes were read, and they have no problem of their own.
    :body_too_large => limits.max_body_bytes is some(most)
      and @position - first_start == most
      and (@position < body.bytes.size or body.problem() is none | some(:incomplete))
    // There's another part, and its headers are whole and good.
    :too_many_parts => limits.max_parts is some(most)
      and @part_count == most
      and body.has_headers(@start)
      and body.problem_in(@start) is none
    :file_too_large | :field_too_large => @is_cut_by_limit(body, limits)
      and @part is some(part)
      and part.is_file == (problem is :file_too_large)
    else => body.problem() == problem
  }
}

// Whether the server has been given all that could be known from the bytes that were read.
spec fn Receipt.is_up_to_date(self, body: Body, limits: CheckedLimits) -> Bool {
  opaque

  owes_begin = body.has_headers(@start) and body.next_start(@start) <= @position
  owes_end = body.certain_end(@start) is some(end) and end <= @position
  owes_content = @has_unsent_content(body) and not @is_cut_by_limit(body, limits)
  not owes_begin and not (@is_open and (owes_end or owes_content))
}

// Whether bytes were read that are certain to be content, and haven't been delivered.
spec fn Receipt.has_unsent_content(self, body: Body) -> Bool {
  opaque

  // Before there's any content, a boundary could use the line break that ended the headers.
  not may_be_boundary(body.delimiter, body.between(@start + @content.size, @position))
    and not (@content.is_empty()
      and may_be_boundary(body.delimiter, body.between(@start - 2, @position)))
}

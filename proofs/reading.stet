// How the splitter's state follows from the body, which is what carries a proof from one step to
// the next.

part of upload

// Whether the splitter has read `body` rightly so far, and has given the server what `receipt`
// says.
spec fn Splitter.fits(self, body: Body, receipt: Receipt) -> Bool {
  // `push` changes these two fields between steps. They're set here, so that its proof needn't look
  // inside `follows` to see that this makes no difference.
  settled = Splitter {
    ..self,
    receipt: proof_only(receipt),
    body_allowance: Allowance { left: none },
  }

  @has_counted(receipt) and settled.follows(body)
}

spec fn Splitter.follows(self, body: Body) -> Bool {
  opaque

  receipt = @receipt
  start = receipt.start
  at = receipt.position
  has_all_content = not receipt.is_open or receipt.content == body.content(start)
  body.delimiter == @scanner.delimiter
    and body.max_header_bytes == @max_header_bytes
    and first_start <= start <= at <= body.bytes.size
    and body.has("\r\n", start - 2)
    and body.problem_from(start) == body.problem_from(first_start)
    and @is_delivering == receipt.is_open
    and (@state is :headers | :failed(_) or @header_bytes.is_empty())
    and (if @opening is some(search) {
      @state is :failed(_)
        or (@state is :content
          and start == first_start
          and not receipt.is_open
          and fits_opening(search, body, at - @scanner.held.size))
    } else {
      not body.has_damaged_start()
    })
    and match @state {
      :content => fits_content(@scanner, body, receipt)
      :overflowed => fits_content(@scanner, body, receipt.after_skip())
        and receipt.is_open
        and receipt.is_cut_by_limit(body, @limits)
      :padding => not body.is_last(start)
        and body.delimiter_end(start) < at <= body.line_end(start)
        and has_all_content
      :line_feed => not body.is_last(start)
        and at == body.line_end(start) + 1
        and body.bytes[at - 1] == '\r'
        and has_all_content
      :headers => body.has_headers(start)
        and body.headers_start(start) <= at < body.next_start(start)
        and @header_bytes == body.between(body.headers_start(start), at)
        and not receipt.is_open
      :closing_line => body.is_last(start)
        and body.delimiter_end(start) + 2 <= at <= body.line_end(start)
        and not receipt.is_open
      :epilogue => body.is_last(start) and body.problem_in(start) is none and not receipt.is_open
      :failed(problem) =>
        receipt.may_refuse(body, @limits, problem) and receipt.is_up_to_date(body, @limits)
    }
}

// Whether each allowance that a step spends is its limit, less what the receipt shows.
spec fn Splitter.has_counted(self, receipt: Receipt) -> Bool {
  @parts_allowance.is_rest_of(@limits.max_parts, receipt.part_count)
    and if receipt.part is some(part) {
      @is_file == part.is_file
        and @content_allowance.is_rest_of(@limits.for_part(part), receipt.content.size)
    } else {
      not receipt.is_open
    }
}

spec fn fits_content(scanner: Scanner, body: Body, receipt: Receipt) -> Bool {
  held_at = receipt.position - scanner.held.size
  body.has(scanner.held, held_at)
    and held_at <= body.boundary(receipt.start)
    and (if scanner.implied == 0 {
      held_at >= receipt.start
    } else {
      scanner.implied == 2 and held_at == receipt.start - 2
    })
    and (not receipt.is_open or receipt.content == body.between(receipt.start, held_at))
}

// Whether a step's output is due, and leaves a splitter that still fits.
spec fn Splitter.fits_after(self, body: Body, step: Step) -> Bool {
  receipt = @receipt.after_reading(step.used)
  event = step.output.as_event() else return @fits(body, receipt)
  receipt.is_due(body, @limits, event) and @fits(body, receipt.after_event(event))
}

spec fn Splitter.fits_refusal(self, body: Body, problem: Problem) -> Bool {
  Splitter { ..self, state: :failed(problem) }.fits(body, @receipt)
    and (@state is :failed(_) or match problem {
      :body_too_large => false
      :file_too_large | :field_too_large => @receipt.is_open
      else => true
    })
}

// The byte after the body's limit may be refused, since any earlier problem would have been.
proof fn may_refuse_next_byte(splitter: Splitter) {
  require splitter.state is not :failed(_), splitter.body_allowance.left == 0
  claim every body: Body {
    if splitter.is_reading(body) {
      Splitter { ..splitter, state: :failed(:body_too_large) }.is_reading(body)
    }
  } by {
    ends_undamaged(splitter)
  }
}

// The scanner only sees some of the body, but what it rules out there is ruled out in the whole.
proof fn rules_out(body: Body, seen: [u8], at: Int, size: Int) {
  require body.has(seen, at), 0 <= size <= seen.size
  require every offset in 0..size { not may_be_boundary(body.delimiter, seen[offset..]) }
  claim every place in at..at + size { not body.may_have_boundary(place) } by {
    cannot_be_boundary(body, seen[place - at..], place)
  }
}

proof fn cannot_be_boundary(body: Body, seen: [u8], at: Int) {
  require body.has(seen, at), not may_be_boundary(body.delimiter, seen)
  claim not body.may_have_boundary(at)
}

proof fn is_found_in_body(before: Splitter, input: [u8], found: Found) {
  require before.scanner.may_find(input, found), before.state is :content

  spec (at, start, held) = (before.receipt.position, before.receipt.start, before.scanner.held)
  claim every body: Body {
    if before.expects(body, input) {
      match found {
        :content(size) => at + size <= body.boundary(start)
        :released(_) => at <= body.boundary(start)
        :held => body.has(held + input, at - held.size)
        :boundary(ending, _) => body.boundary(start) == at - held.size
          and body.has(ending.text, body.delimiter_end(start))
      }
    }
  } by {
    // The real boundary is somewhere that may have one, so it's not in what's ruled out.
    boundary = body.boundary(start)
    if boundary < body.bytes.size { is_seen_as_boundary(body, boundary, body.bytes.size) }
    if found is :content(size) { rules_out(body, input, at, size) }
    if found is :released(_) { rules_out(body, held + input, at - held.size, held.size) }
  }
}

// Headers are gathered a line at a time, so they never run past their blank line.
proof fn gathers_line(before: Splitter, input: [u8], used: Int) {
  require before.state is :headers, 0 <= used <= input.size
  require every at in 0..used - 1 { input[at] != '\n' }

  spec (start, end) = (before.receipt.start, before.receipt.position + used)
  spec lines = before.header_bytes + input[..used]
  spec is_whole = lines == "\r\n".bytes or appears_at(lines, "\r\n\r\n", lines.size - 4)
  claim every body: Body {
    if before.expects(body, input) {
      lines == body.between(body.headers_start(start), end)
        and end <= body.next_start(start)
        and is_whole == (end == body.next_start(start))
    }
  }
}

proof fn owes_nothing(splitter: Splitter, body: Body, receipt: Receipt) {
  about splitter.fits(body, receipt)

  require splitter.fits(body, receipt)

  spec start = receipt.start
  claim if receipt.is_open and splitter.state is not :overflowed | :failed(_) {
    not receipt.has_unsent_content(body)
  } by {
    if splitter.state is :padding | :line_feed {
      is_seen_as_boundary(body, body.boundary(start), receipt.position)
    }
  }

  claim receipt.is_up_to_date(body, splitter.limits)
}

proof fn is_seen_as_boundary(body: Body, at: Int, end: Int) {
  require body.has_boundary(at), at <= end <= body.bytes.size
  claim may_be_boundary(body.delimiter, body.between(at, end))
}

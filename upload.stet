// Splits a web form upload into fields and files as it arrives.
//
// Make a Splitter for each request, `push` each chunk of the body, and call `finish` at its end.
//
// `push` calls `step` to read as far as the next event, and `deliver` to give that to the server.
// `stet doc upload.stet --code` prints the code without its proofs. For the proofs, read:
// 1. parse/body.stet says what a whole body means.
// 2. receipt.stet records what the server has been given, and says what's due next.
// 3. The claims of `push` and `finish` are the server's rules, in terms of those two.
// 4. proofs/reading.stet and proofs/opening.stet say why each step keeps the rules.
// 5. proved.stet checks parse/body.stet against the harms that a sender cares about.

must not panic

part receipt, proofs/opening, proofs/reading

import ./limits { Allowance, CheckedLimits, Limits }
import ./parse/body { Body, first_start }
import ./parse/boundary { Found, Scanner, is_delimiter, may_be_boundary }
import ./parse/file_name
import ./parse/headers { Part }
import ./parse/parameters { blank }
import ./parse/problem { Problem }
import ./parse/search { Search, occurs }

// Far more than a browser sends for one part.
export const default_max_header_bytes = 16_384

// What the callback is told. Anything that an event points to is only valid during that call.
pub type Event =
  // A field or a file begins.
  | part_begin(Part)
  // The next bytes of its content. There's always at least one.
  | content([u8])
  // All of its content has been delivered.
  | part_end

// What the callback answers. In every case, it has dealt with the event that it was given.
pub type Reply =
  | proceed
  // Return from `push` now.
  | pause
  // Deliver nothing more of this part, not even its `part_end`. After that event, it's `proceed`.
  | skip

// How far a `push` got.
pub data Progress {
  // How many bytes of the chunk were used. That's all of them, unless there was a pause.
  used: Size,
  // Whether the callback asked to pause. To resume, push the bytes after the first `used`.
  is_paused: Bool,
}

// Where the splitter is in the body.
type State =
  | content  // Also the text before the first boundary.
  // Bytes that were held back took a part over its limit, but it may still be skipped.
  | overflowed
  | padding    // After a boundary, and before its line break.
  | line_feed  // In the middle of that line break.
  | headers
  | closing_line  // After the closing boundary, and before its line break.
  | epilogue
  | failed(Problem)

// Splits one request's body.
pub type Splitter {
  scanner: Scanner,
  // Looks for the boundary in the text that's ignored. It's none once the first boundary is found.
  opening: Search?,
  max_header_bytes: Size,
  limits: CheckedLimits,
  body_allowance: Allowance,
  parts_allowance: Allowance,
  // These two are about the latest part to begin.
  content_allowance: Allowance = Allowance { left: none },
  is_file: Bool = false,
  state: State = :content,
  header_bytes: List<u8> = [],
  // Whether a part has begun, and the server is waiting for the rest of it.
  is_delivering: Bool = false,
  receipt: ProofOnly<Receipt> = proof_only(Receipt {}),
}
  claim @header_bytes.size <= @max_header_bytes
  // A client can't take the server's memory with its boundary string. These allow for one of 256
  // bytes, with the line break and dashes before it, and one byte after it.
  claim @scanner.delimiter.size <= 260 and @scanner.held.size <= 261
  claim if @opening is some(search) { search.pattern.size <= 258 }

spec fn Splitter.is_closed(self) -> Bool { @state is :closing_line | :epilogue }

// Whether the splitter's state and its receipt are right for this body, as far as it has read.
// The byte that showed an overflow is still to be used, so the body's limit has room for it.
spec fn Splitter.is_reading(self, body: Body) -> Bool {
  @fits(body, @receipt)
    and @body_allowance.is_rest_of(@limits.max_body_bytes, @receipt.position - first_start)
    and (@state is not :overflowed or @body_allowance.left != 0)
}

// The same, and these are the body's next bytes.
spec fn Splitter.expects(self, body: Body, chunk: [u8]) -> Bool {
  @is_reading(body) and body.has(chunk, @receipt.position)
}

// As much of the next chunk as is within the body's limit.
spec fn Splitter.allowed(self, chunk: [u8]) -> [u8] {
  most = @limits.max_body_bytes else return chunk
  chunk[..max(0, min(most - (@receipt.position - first_start), chunk.size))]
}

// Takes the value of the request's Content-Type header. A part's headers are kept in memory until
// they end, so they're limited to `max_header_bytes`, counting the blank line after them.
export fn Splitter.new(
  content_type: [u8],
  max_header_bytes: Size = default_max_header_bytes,
) -> Splitter fails Problem {
  claim if succeeds {
    not result.is_closed() and result.max_header_bytes == max_header_bytes
  }

  claim if succeeds { result.limits.is_copy_of(Limits {}) }

  // A request is only refused for what's wrong with its Content-Type.
  claim if fails problem { headers.read_boundary(content_type) fails problem }

  // It's ready to read any body that has the request's boundary.
  claim if succeeds {
    result.receipt == Receipt {}
      and headers.read_boundary(content_type) returns boundary_text
      and every sent: List<u8> {
        result.is_reading(Body.of(sent, boundary_text, max_header_bytes))
      }
  }

  Splitter.with_limits(content_type, max_header_bytes, Limits {})
}

// The same as `new`, for a server that limits uploads. It fails with `bad_limit` if a limit is
// negative or a name is listed twice. The splitter keeps its own copy of the list and its names.
export fn Splitter.with_limits(
  content_type: [u8],
  max_header_bytes: Size,
  limits: Limits,
) -> Splitter fails Problem {
  claim if succeeds {
    not result.is_closed()
      and result.max_header_bytes == max_header_bytes
      and result.limits.is_copy_of(limits)
  }

  claim if not limits.are_good() { fails Problem.bad_limit }
  claim if limits.are_good() and fails problem { headers.read_boundary(content_type) fails problem }

  // It's ready to read any body that has the request's boundary.
  claim if succeeds {
    result.receipt == Receipt {}
      and headers.read_boundary(content_type) returns boundary_text
      and every sent: List<u8> {
        result.is_reading(Body.of(sent, boundary_text, max_header_bytes))
      }
  }

  checked = limits.check()
  var scanner = Scanner.new(headers.read_boundary(content_type))
  scanner.start_line()
  opening = Search.new(copy scanner.delimiter[2..])
  Splitter {
    scanner,
    opening,
    max_header_bytes,
    body_allowance: Allowance { left: checked.max_body_bytes },
    parts_allowance: Allowance { left: checked.max_parts },
    limits: checked,
  }
}

// Reads the next chunk of the body, and calls `on_event` with what it finds. Once this has failed,
// every later `push` and `finish` fails in the same way.
export fn Splitter.push(edit self, chunk: [u8], on_event: fn(Event) -> Reply) -> Progress
    fails Problem {
  // ---- The server's rules, whatever it pushes ----

  // A pause takes effect at once, and is reported.
  claim before deliver(_, _, _) { not (deliver returned :pause) }
  claim if succeeds { result.is_paused == (deliver returned :pause) }

  // Only a pause leaves some of the chunk unused.
  claim if succeeds {
    result.used <= chunk.size and (result.is_paused or result.used == chunk.size)
  }

  // Only the server decides to skip a part.
  claim before Splitter.skip_part(_) { last deliver returned :skip }

  // The server is never given a file name that has a directory, or that's longer than its limit.
  claim before deliver(_, event, _) { has_no_directory(event) }
  claim before deliver(_, event, _) { has_no_long_name(event, old @limits) }

  // Only a closing boundary makes a body complete.
  claim if @is_closed() and not (old self).is_closed() {
    Scanner.scan returned :boundary(:dashes, _)
  }

  // A refusal is final, and nothing is delivered after it.
  claim if fails problem { @state == :failed(problem) }
  claim if old @state is :failed(problem) { fails problem and deliver never called }

  // The limits never change.
  claim @max_header_bytes == old @max_header_bytes and identical(@limits, old @limits)

  // The loop comes to an end. This holds throughout a call, and not just when it returns.
  claim before Splitter.step(_, _) { Splitter.step.calls.size < 2 * chunk.size }

  // ---- The server's rules, if it pushes a body in order ----

  // These are for every body that goes on with the allowed bytes, whatever comes after them. So
  // nothing that the server is given comes from beyond the body's limit.
  spec allowed = (old self).allowed(chunk)

  // Each event is the one that's due.
  claim before deliver(receipt, event, _) {
    every body: Body {
      if (old self).expects(body, allowed) { receipt.is_due(body, old @limits, event) }
    }
  }

  // When it returns or fails, no event is overdue.
  claim every body: Body {
    if (old self).expects(body, allowed) { @receipt.is_up_to_date(body, @limits) }
  }

  // The server is never given more than it allowed.
  claim before deliver(receipt, event, _) {
    every body: Body {
      if (old self).expects(body, allowed) { receipt.after_event(event).is_within(old @limits) }
    }
  }

  // A push stays within the limits, and only refuses a body for a true reason.
  claim every body: Body {
    if (old self).expects(body, allowed) {
      @receipt.is_within(@limits)
        and if fails problem { @receipt.may_refuse(body, @limits, problem) }
    }
  }

  // A body is only too large if a byte came after its limit, and a skipped part never is.
  claim every body: Body {
    if (old self).expects(body, allowed) and old @state is not :failed(_) and fails problem {
      match problem {
        :body_too_large => allowed.size < chunk.size
        :file_too_large | :field_too_large => @receipt.is_open
        else => true
      }
    }
  }

  // Only a pause puts off the refusal of a part that's too large. The body's limit can't hide it.
  claim every body: Body {
    if (old self).expects(body, allowed) and old @state is not :failed(_) and not chunk.is_empty() {
      if (succeeds and not result.is_paused) or fails Problem.body_too_large {
        not (@receipt.is_open and @receipt.has_unsent_content(body))
      }
    }
  }

  // A damaged first boundary is refused as soon as the bytes so far show it.
  claim every body: Body {
    if (old self).expects(body, allowed) and succeeds and @receipt.position == body.bytes.size {
      not body.has_damaged_start()
    }
  } by {
    ends_undamaged(self)
  }

  // ---- The proof's bookkeeping, which carries those rules on to the next call ----

  // The splitter is still right for the body, and expects the bytes after those that it used.
  claim every body: Body {
    if (old self).expects(body, allowed) { @is_reading(body) }
  }

  claim if succeeds { @receipt.position == old @receipt.position + result.used }

  if @state is :failed(problem) { fail problem }

  // A step may look further than it reads, so it's never shown what's beyond the body's limit.
  input = chunk[..@body_allowance.room_for(chunk.size)]
  var used = 0
  while used < input.size {
    invariant Splitter.step.calls.size <= 2 * used + if @scanner.held.is_empty() { 1 } else { 0 }
    invariant identical(@limits, old @limits)
    invariant @state is not :failed(_)
    invariant @body_allowance.is_rest_of(old @body_allowance.left, used)
    invariant if @state is :overflowed {
      used < input.size or old @state is :overflowed and used == 0
    }

    invariant @receipt.position == old @receipt.position + used
    invariant every body: Body {
      if (old self).expects(body, allowed) { @is_reading(body) }
    }

    step = @step(input[used..]) catch problem {
      @state = :failed(problem)
      fail problem
    }

    used += step.used
    _ = @body_allowance.spend(step.used)
    @receipt = proof_only(@receipt.after_reading(step.used))
    reply = match take step.output {
      :nothing => continue
      :event(event) => deliver(edit @receipt, event, on_event)
      :released(bytes) => deliver(edit @receipt, :content(bytes), on_event)
    }

    match reply {
      :proceed => {}
      :pause => return Progress { used, is_paused: true }
      :skip => @skip_part()
    }
  }

  if used < chunk.size {
    proof may_refuse_next_byte(self)
    @state = :failed(:body_too_large)
    fail Problem.body_too_large
  }

  Progress { used, is_paused: false }
}

// Every event goes through here, so that claims can speak of them. The proofs take it on trust that
// this calls `on_event` once with the event and returns its reply, and that nothing else calls it.
fn deliver(edit receipt: ProofOnly<Receipt>, event: Event, on_event: fn(Event) -> Reply) -> Reply {
  reply = on_event(event)
  receipt = proof_only(receipt.after_event(event))
  if reply is :skip { receipt = proof_only(receipt.after_skip()) }
  reply
}

spec fn has_no_directory(event: Event) -> Bool {
  if event is :part_begin(part) and part.file_name is some(name) {
    file_name.is_bare(name)
  } else {
    true
  }
}

spec fn has_no_long_name(event: Event, limits: CheckedLimits) -> Bool {
  not (event is :part_begin(part)
    and part.file_name is some(name)
    and exceeds(name.size, limits.max_file_name_bytes))
}

// Does what the reply `skip` does, for a server that decides between pushes, as it may in a pause.
// It does nothing if no part is being delivered. Don't call it from the callback.
export fn Splitter.skip_part(edit self) {
  claim identical(self, Splitter {
    ..old self,
    state: @state,
    is_delivering: false,
    receipt: @receipt,
  })

  claim @state == if old @state is :overflowed { :content } else { old @state }
  claim @receipt == (old @receipt).after_skip()
  claim every body: Body {
    if (old self).is_reading(body) { @is_reading(body) }
  }

  if @state is :overflowed { @state = :content }
  @is_delivering = false
  @receipt = proof_only(@receipt.after_skip())
}

// Call this when the body has ended, and `push` has used all of it. It fails with `incomplete` if
// there was no closing boundary.
export fn Splitter.finish(self) fails Problem {
  claim succeeds == @is_closed()
  claim if not @is_closed() and @state is not :failed(_) { fails Problem.incomplete }
  claim if @state is :failed(problem) { fails problem }

  // Once a whole body has been used, this accepts it if it's good, and otherwise says why not.
  claim every body: Body {
    if @is_reading(body) and @receipt.position == body.bytes.size {
      if fails problem {
        @receipt.may_refuse(body, @limits, problem)
      } else {
        body.problem() is none
      }
    }
  }

  // If it succeeds, no part is still to begin or to end.
  claim every body: Body {
    if @is_reading(body) and succeeds { body.is_last(@receipt.start) and not @receipt.is_open }
  }

  proof ends_undamaged(self)
  match @state {
    :closing_line | :epilogue => {}
    :content | :overflowed | :padding | :line_feed | :headers => fail Problem.incomplete
    :failed(problem) => fail problem
  }
}

// Describes a problem in English. The text is a constant, and has no zero byte after it.
export fn describe(problem: Problem) -> Str { problem.message }

// What a step has for the server. Content has two shapes because an Event only borrows its bytes,
// which saves copying the chunk. Bytes that were held back aren't in this chunk, and the scanner
// has let go of them, so `released` owns them until they're delivered.
type Output = nothing | event(Event) | released(List<u8>)
type Step { used: Size, output: Output = :nothing }

// The event that `push` delivers. Claims go by this, so they see content in one shape.
spec fn Output.as_event(self) -> Event? {
  match self {
    :nothing => none
    :event(event) => event
    :released(bytes) => Event.content(bytes)
  }
}

spec fn Output.bytes(self) -> [u8] {
  if @as_event() is some(:content(bytes)) { bytes } else { [] }
}

// The bytes of the body that have been held back.
spec fn Splitter.waiting(self) -> [u8] { @scanner.held[@scanner.implied..] }

// Reads the start of the input, as far as the next event at most.
fn Splitter.step(edit self, input: [u8]) -> Step {
  require not input.is_empty()
  claim terminates

  // Each step uses some input or lets go of held bytes, so the loop in `push` comes to an end.
  claim if succeeds {
    result.used > 0 or (@scanner.held.is_empty() and not (old @scanner.held).is_empty())
  }

  // While a part goes on, each byte that's used is either delivered, in order, or still waiting.
  claim if old (@is_delivering and @state is :content) and @state is :content {
    if succeeds {
      @is_delivering
        and (old self).waiting() + input[..result.used] == result.output.bytes() + @waiting()
    } else {
      (old @content_allowance).left == 0
    }
  }

  // These spare the proof of `push` from reading this function.
  claim @max_header_bytes == old @max_header_bytes and (@state is not :failed(_) or fails)
  claim identical(@limits, old @limits) and @body_allowance == old @body_allowance
  claim if succeeds {
    result.used <= input.size and (@state is not :overflowed or result.used == 0)
  }

  claim if succeeds and result.output is :event(event) {
    has_no_directory(event) and has_no_long_name(event, @limits)
  }

  claim if @is_closed() and not (old self).is_closed() {
    Scanner.scan returned :boundary(:dashes, _)
  }

  // After a skip, the next event is the beginning of another part.
  claim if succeeds and not old @is_delivering {
    if @is_delivering { result.output is :event(:part_begin(_)) } else { result.output is :nothing }
  }

  // The output or the refusal is the one that's due, and it's left to `push` to record it. The two
  // functions that read content and headers claim the same.
  claim identical(@receipt, old @receipt)
  claim every body: Body {
    if (old self).expects(body, input) {
      (succeeds and @fits_after(body, result)) or (fails problem and @fits_refusal(body, problem))
    }
  }

  match @state {
    :content => @read_content(input)
    :overflowed => fail @too_large()
    :padding | :closing_line if blank.has(input[0]) => Step { used: input.skip(0, blank) }
    :padding => {
      if input[0] != '\r' { fail Problem.bad_boundary_line }
      @state = :line_feed
      Step { used: 1 }
    }
    :line_feed => {
      if input[0] != '\n' { fail Problem.bad_boundary_line }
      Step { used: 1, output: @end_part(:headers) }
    }
    :headers => @read_header_line(input)
    :closing_line => {
      if input[0] is not '\r' | '\n' { fail Problem.bad_boundary_line }
      @state = :epilogue
      Step { used: 1 }
    }
    :epilogue => Step { used: input.size }
    :failed(problem) => fail problem
  }
}

// It's inline since a call would add about 7% to the work of pushing one byte.
inline fn Splitter.read_content(edit self, input: [u8]) -> Step {
  require not input.is_empty()
  proved require @state is :content
  claim identical(@receipt, old @receipt)
  claim every body: Body {
    if (old self).expects(body, input) {
      (succeeds and @fits_after(body, result)) or (fails problem and @fits_refusal(body, problem))
    }
  }

  spec before = self
  found = @scanner.scan(input)
  proof is_found_in_body(before, input, found)
  proof is_found_in_opening(before, input, found)

  if found is :boundary(_, _) { @opening = none }
  match take found {
    :content(size) if @is_delivering => {
      used = @spend_content(size)
      Step { used, output: :event(:content(input[..used])) }
    }
    :content(used) => {
      @ignore(input[..used])
      Step { used }
    }
    :released(bytes) if @is_delivering and not bytes.is_empty() => {
      size = @spend_content(bytes.size)
      if size == bytes.size { return Step { used: 0, output: :released(bytes) } }

      // Unlike the rest of the input, the rest of these bytes won't be read again.
      @state = :overflowed
      Step { used: 0, output: :released(copy bytes[..size]) }
    }
    :released(bytes) => {
      @ignore(bytes)
      Step { used: 0 }
    }
    :held => Step { used: input.size }
    :boundary(:line_break, used) => Step { used, output: @end_part(:headers) }
    :boundary(:dashes, used) => Step { used, output: @end_part(:closing_line) }
    :boundary(:space | :tab, used) => {
      @state = :padding
      Step { used }
    }
  }
}

// Returns how many of the next `size` bytes of content may be delivered. It only fails if that's
// none of them, so the server gets to reply to the last allowed bytes before any refusal.
fn Splitter.spend_content(edit self, size: Size) -> Size {
  spent = @content_allowance.spend(size)
  if spent == 0 { fail @too_large() }
  spent
}

fn Splitter.too_large(self) -> Problem {
  if @is_file { :file_too_large } else { :field_too_large }
}

// Drops bytes that nobody is waiting for. Before the first boundary, they mustn't have the boundary
// in them, since the part after a damaged one would be dropped too.
fn Splitter.ignore(edit self, bytes: [u8]) {
  if edit @opening is some(search) and search.finds(bytes) { fail Problem.damaged_first_boundary }
}

fn Splitter.end_part(edit self, next: State) -> Output {
  @state = next
  if replace(edit @is_delivering, false) { :event(:part_end) } else { :nothing }
}

fn Splitter.read_header_line(edit self, input: [u8]) -> Step {
  proved require @state is :headers
  claim identical(@receipt, old @receipt)
  claim every body: Body {
    if (old self).expects(body, input) {
      (succeeds and @fits_after(body, result)) or (fails problem and @fits_refusal(body, problem))
    }
  }

  used = if input.find('\n') is some(line_feed) { line_feed + 1 } else { input.size }
  proof gathers_line(self, input, used)
  if used > @max_header_bytes - @header_bytes.size { fail Problem.headers_too_large }
  @header_bytes.extend(input[..used])
  if @header_bytes != "\r\n".bytes and not @header_bytes.ends_with("\r\n\r\n") {
    return Step { used }
  }

  var part = headers.read_part(@header_bytes)
  if @parts_allowance.spend(1) == 0 { fail Problem.too_many_parts }
  @limits.shorten_file_name(edit part)
  @content_allowance = Allowance { left: @limits.max_content_bytes(part) }
  @is_file = part.is_file
  @header_bytes.clear()
  @scanner.start_line()
  @state = :content
  @is_delivering = true
  Step { used, output: :event(:part_begin(part)) }
}

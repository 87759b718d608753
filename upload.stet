// Splits a web form upload into fields and files as it arrives.
//
// Make a Splitter for each request, `push` each chunk of the body, and call `finish` at its end.

must not panic

import ./parse/boundary { Scanner }
import ./parse/headers { Part }
import ./parse/parameters { blank }
import ./parse/problem { Problem }

// Far more than a browser sends for one part.
export const default_max_header_bytes = 16_384

// What the callback is told. Anything that an event points to is only valid during that call.
pub type Event =
  // A field or a file begins.
  | part_begin(Part)
  // The next bytes of its content. There's always at least one.
  | content([u8])
  // All of its content has been delivered.
  | part_end

// What the callback answers. In every case, it has dealt with the event that it was given.
pub type Reply =
  | proceed
  // Return from `push` now.
  | pause
  // Deliver nothing more of this part, not even its `part_end`. After that event, it's `proceed`.
  | skip

// How far a `push` got.
pub data Progress {
  // How many bytes of the chunk were used. That's all of them, unless there was a pause.
  used: Size,
  // Whether the callback asked to pause. To resume, push the bytes after the first `used`.
  is_paused: Bool,
}

// Where the splitter is in the body.
type State =
  | content    // Also the text before the first boundary.
  | padding    // After a boundary, and before its line break.
  | line_feed  // In the middle of that line break.
  | headers
  | closing_line  // After the closing boundary, and before its line break.
  | epilogue
  | failed(Problem)

// Splits one request's body.
pub type Splitter {
  scanner: Scanner,
  max_header_bytes: Size,
  state: State = :content,
  header_bytes: List<u8> = [],
  // Whether a part has begun, and the server is waiting for the rest of it.
  is_delivering: Bool = false,
}

// Takes the value of the request's Content-Type header. A part's headers are kept in memory until
// they end, so they're limited to `max_header_bytes`, counting the blank line after them.
export fn Splitter.new(
  content_type: [u8],
  max_header_bytes: Size = default_max_header_bytes,
) -> Splitter fails Problem {
  var scanner = Scanner.new(headers.read_boundary(content_type))
  scanner.start_line()
  Splitter { scanner, max_header_bytes }
}

// Reads the next chunk of the body, and calls `on_event` with what it finds. Once this has failed,
// every later `push` and `finish` fails in the same way.
export fn Splitter.push(edit self, chunk: [u8], on_event: fn(Event) -> Reply) -> Progress
    fails Problem {
  if @state is :failed(problem) { fail problem }

  var used = 0
  while used < chunk.size {
    step = @step(chunk[used..]) catch problem {
      @state = :failed(problem)
      fail problem
    }

    used += step.used
    reply = match take step.output {
      :nothing => continue
      :event(event) => on_event(event)
      :released(bytes) => on_event(:content(bytes))
    }

    match reply {
      :proceed => {}
      :pause => return Progress { used, is_paused: true }
      :skip => @skip_part()
    }
  }

  Progress { used, is_paused: false }
}

// Does what the reply `skip` does, for a server that decides between pushes, as it may in a pause.
// It does nothing if no part is being delivered. Don't call it from the callback.
export fn Splitter.skip_part(edit self) { @is_delivering = false }

// Call this when the body has ended, and `push` has used all of it. It fails with `incomplete` if
// there was no closing boundary.
export fn Splitter.finish(self) fails Problem {
  match @state {
    :closing_line | :epilogue => {}
    :content | :padding | :line_feed | :headers => fail Problem.incomplete
    :failed(problem) => fail problem
  }
}

// Describes a problem in English. The text is a constant, and has no zero byte after it.
export fn describe(problem: Problem) -> Str { problem.message }

// `released` is content that was held back from an earlier chunk.
type Output = nothing | event(Event) | released(List<u8>)
type Step { used: Size, output: Output = :nothing }

// Reads the start of the input, as far as the next event at most.
fn Splitter.step(edit self, input: [u8]) -> Step {
  require not input.is_empty()

  match @state {
    :content => @read_content(input)
    :padding | :closing_line if blank.has(input[0]) => Step { used: input.skip(0, blank) }
    :padding => {
      if input[0] != '\r' { fail Problem.bad_boundary_line }
      @state = :line_feed
      Step { used: 1 }
    }
    :line_feed => {
      if input[0] != '\n' { fail Problem.bad_boundary_line }
      Step { used: 1, output: @end_part(:headers) }
    }
    :headers => @read_header_line(input)
    :closing_line => {
      if input[0] is not '\r' | '\n' { fail Problem.bad_boundary_line }
      @state = :epilogue
      Step { used: 1 }
    }
    :epilogue => Step { used: input.size }
    :failed(problem) => fail problem
  }
}

fn Splitter.read_content(edit self, input: [u8]) -> Step {
  require not input.is_empty()

  match @scanner.scan(input) {
    :content(used) if @is_delivering => Step { used, output: :event(:content(input[..used])) }
    :content(used) => Step { used }
    :released(bytes) if @is_delivering and not bytes.is_empty() => {
      Step { used: 0, output: :released(bytes) }
    }
    :released(_) => Step { used: 0 }
    :held => Step { used: input.size }
    :boundary(:line_break, used) => Step { used, output: @end_part(:headers) }
    :boundary(:dashes, used) => Step { used, output: @end_part(:closing_line) }
    :boundary(:space | :tab, used) => {
      @state = :padding
      Step { used }
    }
  }
}

fn Splitter.end_part(edit self, next: State) -> Output {
  @state = next
  if replace(edit @is_delivering, false) { :event(:part_end) } else { :nothing }
}

fn Splitter.read_header_line(edit self, input: [u8]) -> Step {
  used = if input.find('\n') is some(line_feed) { line_feed + 1 } else { input.size }
  if used > @max_header_bytes - @header_bytes.size { fail Problem.headers_too_large }
  @header_bytes.extend(input[..used])
  if @header_bytes != "\r\n".bytes and not @header_bytes.ends_with("\r\n\r\n") {
    return Step { used }
  }

  part = headers.read_part(@header_bytes)
  @header_bytes.clear()
  @scanner.start_line()
  @state = :content
  @is_delivering = true
  Step { used, output: :event(:part_begin(part)) }
}

// What the examples share: one way to write a body, and one to show what a server is given.
//
// In both, `~` is a line break. In a transcript:
// - `<t>` begins the field `t`.
// - `<f a.txt>` begins a file in the field `f`, and `<f ?>` one that has no name.
// - A part's type follows in parentheses if it has one, as in `<f a.txt (text/plain)>`.
// - `</>` ends a part.
// - The problem comes last if there is one, as in `<t>hel incomplete`.

import ../limits { Limits }
import ../parse/headers { Part }
import ../upload { Event, Progress, Reply, Splitter, default_max_header_bytes }

pub const content_type = "multipart/form-data; boundary=xyz"

// Returns the bytes that a client would send.
pub fn crlf(text: [u8]) -> List<u8> { text.replace("~", "\r\n") }

// A part's Content-Disposition, and the blank line after it.
pub fn head(parameters: Str) -> Text { "Content-Disposition: form-data; {parameters}~~" }

pub fn new_splitter(limits: Limits? = none) -> Splitter {
  chosen = limits else return Splitter.new(content_type)
  Splitter.with_limits(content_type, default_max_header_bytes, chosen)
}

// Returns the transcript of a body.
pub fn split(body: [u8], limits: Limits? = none, skip_at: Str? = none) -> Text {
  split_with(new_splitter(limits), crlf(body), skip_at)
}

// The same, for any splitter and the bytes as they're sent. The transcript has to be the same in
// chunks of every size, with and without a pause at each event. The server skips when the
// transcript so far is `skip_at`: by its reply, or else in the pause.
pub fn split_with(splitter: Splitter, sent: [u8], skip_at: Str? = none) -> Text {
  whole = split_once(splitter, sent, sent.size, :proceed, skip_at)
  for chunk_size in 1..=sent.size {
    expect split_once(splitter, sent, chunk_size, :proceed, skip_at) == whole
    expect split_once(splitter, sent, chunk_size, :pause, skip_at) == whole
  }

  whole
}

fn split_once(
  splitter: Splitter,
  sent: [u8],
  chunk_size: Size,
  reply: Reply,
  skip_at: Str?,
) -> Text {
  var recorder = Recorder { splitter }, rest = sent
  wanted = skip_at.map(text => crlf(text))
  while not rest.is_empty() {
    chunk = rest.first_items(chunk_size)
    progress = recorder.push_replying(chunk, so_far => {
      if wanted == so_far and reply is :proceed { :skip } else { reply }
    }) catch problem {
      // It's too late to skip.
      recorder.splitter.skip_part()
      expect recorder.splitter.push(rest, _ => panic("an event came after a refusal")) fails problem
      expect recorder.splitter.finish() fails problem
      break
    }

    rest = rest[progress.used..]
    if progress.is_paused and wanted == recorder.given { recorder.splitter.skip_part() }
  }

  recorder.splitter.finish() catch problem { return "{recorder.transcript()} {problem.name}" }
  recorder.transcript()
}

// A splitter and what it has given so far, for a test that chooses its own chunks. `given` is kept
// as bytes, since a chunk may end inside a character.
pub data Recorder { splitter: Splitter, given: List<u8> = [] }

pub fn Recorder.push(edit self, text: [u8]) { _ = @push_replying(crlf(text), _ => :proceed) }

// `reply_to` is passed all that has been given, as far as the event that it's answering.
pub fn Recorder.push_replying(edit self, chunk: [u8], reply_to: fn([u8]) -> Reply) -> Progress {
  progress = @splitter.push(chunk, event => {
    @given.extend(show(event))
    reply_to(@given)
  })

  expect progress.is_paused or progress.used == chunk.size
  progress
}

// A byte that isn't UTF-8 is shown as `\xff`.
pub fn Recorder.transcript(self) -> Text {
  expect not @given.has('~')
  var text = "", at = 0
  while at < @given.size {
    if @given.decode_char(at) is some((char, size)) {
      text.push_char(char)
      at += size
    } else {
      text.add(`\x` + Int(@given[at]).hex(2))
      at += 1
    }
  }

  text.replace("\r\n", "~")
}

fn show(event: Event) -> List<u8> {
  match event {
    :part_begin(part) => show_beginning(part)
    :content(bytes) => {
      expect not bytes.is_empty()
      copy bytes
    }
    :part_end => "</>"
  }
}

fn show_beginning(part: Part) -> List<u8> {
  expect part.is_file or part.file_name is none
  file_name = if part.is_file { " {part.file_name else "?"}" } else { "" }
  media_type = part.content_type.map(value => concat([" (", value, ")"])) else []
  concat(["<", part.name, file_name, media_type, ">"])
}

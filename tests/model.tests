// Compares the splitter with a plain version that reads a whole body at once, a line at a time.

import ../upload { Splitter }

data ModelPart { name: Text, content: Text = "", has_ended: Bool = false }

// `ending` is "complete", or the name of a problem.
data Outcome { parts: List<ModelPart>, ending: Text }

const header = "Content-Disposition: form-data; name=n"

// The plain version, for a body that's well formed or cut short. It leaves out the content of a
// part that doesn't end.
fn plain_split(body: Str, boundary: Str) -> Outcome {
  var parts = List<ModelPart>(), content = List<Str>(), is_in_headers = false, name = ""
  lines = body.split_text("\r\n")
  for index, line in lines {
    has_line_break = index + 1 < lines.size
    bare = line.trim_end_chars(blank)
    closes = bare == "--{boundary}--"
    if is_in_headers {
      if line.strip_prefix(header) is some(number) { name = "n{number}" }
      if line.is_empty() and has_line_break {
        parts.push(ModelPart { name })
        is_in_headers = false
      }
    } else if closes or (bare == "--{boundary}" and has_line_break) {
      if parts.pop() is some(part) {
        parts.push(ModelPart { ..part, content: content.join("\r\n"), has_ended: true })
      }

      if closes { return Outcome { parts, ending: "complete" } }
      content.clear()
      is_in_headers = true
    } else {
      content.push(line)
    }
  }

  Outcome { parts, ending: "incomplete" }
}

const blank = ascii_set(" \t")

// Content is made of these, so that it's full of things that look like a boundary.
type Piece =
  | letter
  | carriage_return
  | line_feed
  | dash
  | most_of_delimiter(u8)
  | delimiter_then(u8)

data Sent { pieces: List<Piece>, is_padded: Bool }

fn write_piece(piece: Piece, boundary: Str) -> Text {
  delimiter = "\r\n--{boundary}"
  match piece {
    :letter => "q"
    :carriage_return => "\r"
    :line_feed => "\n"
    :dash => "q-"
    :most_of_delimiter(n) => delimiter[..Int(n) % delimiter.size]
    :delimiter_then(n) => delimiter + ["q", "-q", "\rq", "\nq", "\r\r", "-\r"][Int(n) % 6]
  }
}

fn write_content(part: Sent, boundary: Str) -> Text {
  part.pieces.map(piece => write_piece(piece, boundary)).join("")
}

fn write_body(parts: [Sent], boundary: Str) -> Text {
  var body = ""
  for index, part in parts {
    body.add("--{boundary}{if part.is_padded { " \t" } else { "" }}\r\n")
    body.add("{header}{index}\r\n\r\n{write_content(part, boundary)}\r\n")
  }

  body + "--{boundary}--"
}

// How a server drives the splitter. It takes chunk sizes from the list in turn, and so on.
data Server { chunk_sizes: List<u8>, pauses: List<Bool>, skipped: List<Bool> }

fn Server.skips(self, part: Int) -> Bool { @skipped.get(part) else false }

fn Server.split(self, body: Str, boundary: Str) -> Outcome {
  var splitter = Splitter.new("multipart/form-data; boundary={boundary}")
  var parts = List<ModelPart>(), rest = body.bytes, pushes = 0, events = 0
  while not rest.is_empty() {
    chunk = rest.first_items(Int(@chunk_sizes.get(pushes % (@chunk_sizes.size + 1)) else 255))
    pushes += 1
    var is_paused = false
    progress = splitter.push(chunk, event => {
      expect not is_paused
      if event is :part_begin(part) {
        parts.push(ModelPart { name: part.name.utf8_lossy() })
        if @skips(parts.size - 1) { return :skip }
      } else {
        edit part = parts[parts.size - 1]
        expect not part.has_ended
        if event is :content(bytes) { part.content.add(bytes.utf8_lossy()) }
        part.has_ended = event is :part_end
      }

      is_paused = @pauses.get(events % (@pauses.size + 1)) else false
      events += 1
      if is_paused { :pause } else { :proceed }
    })

    expect progress.is_paused == is_paused and (is_paused or progress.used == chunk.size)
    rest = rest[progress.used..]
  }

  splitter.finish() catch problem { return Outcome { parts, ending: problem.name } }
  Outcome { parts, ending: "complete" }
}

table Boundary | text: Str {
  short        | "b"
  repeating    | "-a-a--a"
  browser      | "----WebKitFormBoundary7MA4YWxkTrZu0gW"
}

test "every part that isn't skipped arrives as it was sent" (
  sent: List<Sent>,
  boundary: Boundary,
  server: Server,
) {
  outcome = server.split(write_body(sent, boundary.text), boundary.text)
  expect outcome.ending == "complete" and outcome.parts.size == sent.size
  for index, part in sent {
    name = "n{index}"
    expect outcome.parts[index]
      == if server.skips(index) {
        ModelPart { name }
      } else {
        ModelPart { name, content: write_content(part, boundary.text), has_ended: true }
      }
  }
}

test "a body that's cut anywhere is read as the plain version reads it" (
  sent: List<Sent>,
  boundary: Boundary,
  server: Server,
  cut: u16,
) {
  whole = write_body(sent, boundary.text)
  body = whole[..whole.size - Int(cut) % (whole.size + 1)]
  outcome = Server { ..server, skipped: [] }.split(body, boundary.text)
  parts =
    outcome.parts.map(part => if part.has_ended { part } else { ModelPart { name: part.name } })
  expect Outcome { ..outcome, parts } == plain_split(body, boundary.text)
  expect (outcome.ending == "complete") == (body == whole)
}

test "all content has been delivered by the end of a push, unless it might be a boundary" (
  part: Sent,
  boundary: Boundary,
  server: Server,
) {
  content = "q" + write_content(part, boundary.text)
  body = "--{boundary.text}\r\n{header}0\r\n\r\n{content}"
  lines = ["\r\n--{boundary.text}\r\n", "\r\n--{boundary.text}--"]
  var certain = 0
  while not lines.any(line => line.starts_with(content[certain..])) { certain += 1 }

  outcome = Server { ..server, skipped: [] }.split(body, boundary.text)
  expect outcome.parts[0].content == content[..certain]
}

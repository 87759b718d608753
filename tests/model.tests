// Sends generated forms through the splitter. What arrives is compared with what was sent, and with
// a plain version that reads a whole body at once, a line at a time.

import ../limits { Limits, NamedLimit }
import ../parse/headers { Part }
import ../upload { Splitter, default_max_header_bytes }

data ModelPart {
  head: Part,
  content: List<u8> = [],
  has_ended: Bool = false,
  is_skipped: Bool = false,
}

// `ending` is "complete", or the name of a problem.
data Outcome { parts: List<ModelPart>, ending: Text }

// A part that's skipped never ends, and what came of it is the start of its content.
fn expect_agrees(got: Outcome, wanted: Outcome) {
  expect got.ending == wanted.ending and got.parts.size == wanted.parts.size
  for index, part in got.parts {
    whole = wanted.parts[index]
    if part.is_skipped {
      expect part.head == whole.head and not part.has_ended
      expect whole.content.starts_with(part.content)
    } else {
      expect part == whole
    }
  }
}

// The plain version. It shares only `read_part` with the splitter.
fn plain_split(body: [u8], boundary: Str, limit: Size = default_max_header_bytes) -> Outcome {
  var parts = List<ModelPart>(), head: List<u8>? = none, content = List<[u8]>()
  lines = body.split_bytes("\r\n").list()
  for index, line in lines {
    has_line_break = index + 1 < lines.size
    if edit head is some(so_far) {
      so_far.extend(concat([line, if has_line_break { "\r\n" } else { "" }]))
      if so_far.size > limit { return Outcome { parts, ending: "headers_too_large" } }
      if line.is_empty() and has_line_break {
        part = headers.read_part(so_far) catch e { return Outcome { parts, ending: e.name } }
        parts.push(ModelPart { head: part })
        head = none
      }

      continue
    }

    kind = kind_of(line, has_line_break, boundary)
    if parts.is_empty() and kind is :content and line.contains("--{boundary}") {
      return Outcome { parts, ending: "damaged_first_boundary" }
    }

    if edit parts.last() is some(part) {
      // The end of the body isn't content if it might be the start of a boundary.
      if kind is :content and has_line_break {
        content.push(line)
      } else if kind is :content and not "--{boundary}".bytes.starts_with(line) {
        content.push(line.strip_suffix("\r") else line)
      }

      part.content = content.join("\r\n")
      part.has_ended = kind is :boundary | :closing | :bad_closing
    }

    match kind {
      :content | :unsettled => {}
      :boundary => (head, content) = ([], [])
      :closing => return Outcome { parts, ending: "complete" }
      :bad_boundary | :bad_closing => return Outcome { parts, ending: "bad_boundary_line" }
    }
  }

  Outcome { parts, ending: "incomplete" }
}

// A line is `unsettled` if the body ends while it could still be a good boundary.
type Line = content | unsettled | boundary | closing | bad_boundary | bad_closing

fn kind_of(line: [u8], has_line_break: Bool, boundary: Str) -> Line {
  rest = line.strip_prefix("--{boundary}") else return :content
  if rest.strip_prefix("--") is some(after) {
    ends_there = after.trim_start_chars(blank) is [] | ['\r' | '\n', ..]
    return if ends_there { :closing } else { :bad_closing }
  }

  if rest is ['\r' | '-'] and not has_line_break { return :unsettled }
  if rest is not [] | [' ' | '\t', ..] { return :content }
  match rest.trim_start_chars(blank) {
    [] if has_line_break => :boundary
    [] | ['\r'] if not has_line_break => :unsettled
    else => :bad_boundary
  }
}

const blank = ascii_set(" \t")

// Content is made of these, so that it's full of things that look like a boundary.
type Piece =
  | letter
  | byte(u8)
  | run(u8)
  | carriage_return
  | line_feed
  | dash
  | most_of_delimiter(u8)
  | delimiter_then(u8)

// No boundary has a `q`, which keeps two pieces from adding up to one.
fn write_piece(piece: Piece, boundary: Str) -> List<u8> {
  delimiter = "\r\n--{boundary}"
  match piece {
    :letter => "q"
    :byte(byte) => if delimiter.bytes.has(byte) { ['q', byte] } else { [byte] }
    :run(size) => List.filled_by(Int(size), at => u8(128 + at % 128))
    :carriage_return => "\r"
    :line_feed => "\n"
    :dash => "q-"
    :most_of_delimiter(n) => copy delimiter.bytes[..Int(n) % delimiter.size]
    :delimiter_then(n) => {
      concat([delimiter, ["q", "-q", "\rq", "\nq", "\r\r", "-\r", "\u{0}", "é"][Int(n) % 8]])
    }
  }
}

fn write_content(pieces: [Piece], boundary: Str) -> List<u8> {
  pieces.flat_map(piece => write_piece(piece, boundary))
}

// What follows a part's name in its headers, and what that means.
table Head | rest: Str                                  | file_name: Str? | content_type: Str? {
  field    | ""                                         | none            | none
  typed    | "\r\nX: --b\r\ncontent-type: text/html"    | none            | "text/html"
  file     | "; filename=\"../é\"\r\nContent-Type: a/b" | "é"             | "a/b"
  folded   | ";\r\n\tfilename*=UTF-8''a%2Fb\r\n "       | "b"             | none
}

fn Head.write(self, index: Int) -> Text {
  "Content-Disposition: form-data; name=n{index}{@rest}\r\n\r\n"
}

fn Head.part(self, index: Int) -> Part {
  Part {
    name: copy "n{index}".bytes,
    is_file: @file_name is not none,
    file_name: @file_name,
    content_type: @content_type.map(text => copy text.bytes),
  }
}

table Padding | text: Str {
  bare        | ""
  space       | " "
  tab         | "\t"
  several     | " \t "
}

table Boundary | text: Str {
  short        | "b"
  repeating    | "-a-a--a"
  browser      | "----WebKitFormBoundary7MA4YWxkTrZu0gW"
  long         | long_boundary
}

const long_boundary = "0123456789".repeat(20)

data Sent { padding: Padding, head: Head, pieces: List<Piece> }

// The epilogue may have whole boundaries in it.
data Form {
  boundary: Boundary,
  preamble: List<Piece>?,
  parts: List<Sent>,
  last_padding: Padding,
  epilogue: List<Sent>?,
}

fn write_parts(parts: [Sent], boundary: Str) -> List<u8> {
  var body = List<u8>()
  for index, part in parts {
    body.extend("--{boundary}{part.padding.text}\r\n{part.head.write(index)}")
    body.extend(concat([write_content(part.pieces, boundary), "\r\n"]))
  }

  body
}

// No piece is a whole boundary, so one that has the boundary string is a damaged one.
fn Form.has_damaged_start(self) -> Bool {
  write_content(@preamble else [], @boundary.text).contains("--{@boundary.text}")
}

// Writes the body as far as the end of the closing boundary.
fn Form.write_to_closing(self) -> List<u8> {
  boundary = @boundary.text
  preamble = @preamble.map(pieces => concat([write_content(pieces, boundary), "\r\n"])) else []
  concat([preamble, write_parts(@parts, boundary), "--{boundary}--"])
}

fn Form.write(self) -> List<u8> {
  epilogue = @epilogue.map(parts => concat(["\r\n", write_parts(parts, @boundary.text)])) else []
  concat([@write_to_closing(), @last_padding.text, epilogue])
}

// How a server skips a part, and after how many of its `content` events.
type Skip = by_reply(Few) | in_pause(Few) | between_pushes(Few)
type Few = Int where 0 <= it <= 3

table Chunk | size: Size {
  byte      | 1
  medium    | 255
  whole     | 1 << 40
}

// How a server drives the splitter. It takes chunk sizes from the list and then `last_chunk`, and
// starts again. It takes pauses in the same way, and has one item of `skips` for each part.
data Server { chunk_sizes: ChunkSizes, last_chunk: Chunk, pauses: List<Bool>, skips: List<Skip?> }

// The sizes may all be zero, so a long list could mean thousands of empty pushes for each byte.
type ChunkSizes = List<u8> where it.size <= 20

fn Server.skip_of(self, part: Int) -> Skip? { try @skips.get(part) }

fn Server.split(
  self,
  body: [u8],
  boundary: Str,
  limit: Size = default_max_header_bytes,
  limits: Limits = Limits {},
) -> Outcome {
  var splitter = Splitter.with_limits("multipart/form-data; boundary={boundary}", limit, limits)
  var parts = List<ModelPart>(), rest = body, pushes = 0, events = 0, content_events = 0
  while not rest.is_empty() {
    size = @chunk_sizes.get(pushes % (@chunk_sizes.size + 1))
    chunk = rest.first_items(size.map(n => Int(n)) else @last_chunk.size)
    pushes += 1
    var is_paused = false, will_skip = false
    progress = splitter.push(chunk, event => {
      expect not is_paused
      if event is :part_begin(head) {
        expect parts.all(part => part.has_ended or part.is_skipped)
        parts.push(ModelPart { head })
        (content_events, will_skip) = (0, false)
      }

      skip = @skip_of(parts.size - 1)
      edit part = parts[parts.size - 1]
      expect not part.has_ended and not part.is_skipped
      part.has_ended = event is :part_end
      if event is :content(bytes) {
        expect not bytes.is_empty()
        part.content.extend(bytes)
        content_events += 1
      }

      if skip == :by_reply(content_events.clamp(0, 3)) {
        part.is_skipped = not part.has_ended
        return :skip
      }

      is_paused = @pauses.get(events % (@pauses.size + 1)) else false
      events += 1
      if skip is some(:in_pause(n) | :between_pushes(n)) and n == content_events {
        will_skip = true
        if skip is some(:in_pause(_)) { is_paused = true }
      }

      if is_paused { :pause } else { :proceed }
    }) catch problem {
      expect not is_paused
      expect splitter.push(rest, _ => panic("an event came after a refusal")) fails problem
      expect splitter.finish() fails problem
      return Outcome { parts, ending: problem.name }
    }

    expect progress.is_paused == is_paused and (is_paused or progress.used == chunk.size)
    rest = rest[progress.used..]
    if will_skip {
      splitter.skip_part()
      edit part = parts[parts.size - 1]
      part.is_skipped = not part.has_ended
    }
  }

  splitter.finish() catch problem {
    // Any other problem would have come from the push that made it certain.
    expect problem == :incomplete
    return Outcome { parts, ending: problem.name }
  }

  Outcome { parts, ending: "complete" }
}

test "every part arrives as it was sent, until it's skipped" (form: Form, server: Server) {
  var parts = List<ModelPart>()
  for index, sent in form.parts {
    content = write_content(sent.pieces, form.boundary.text)
    parts.push(ModelPart { head: sent.head.part(index), content, has_ended: true })
  }

  outcome = server.split(form.write(), form.boundary.text)
  if form.has_damaged_start() {
    expect outcome == Outcome { parts: [], ending: "damaged_first_boundary" }
  } else {
    expect_agrees(outcome, Outcome { parts, ending: "complete" })
  }
}

test "a body that's cut anywhere is read as the plain version reads it" (
  form: Form,
  server: Server,
  cut: u16,
) {
  whole = form.write()
  body = whole[..whole.size - Int(cut) % (whole.size + 1)]
  outcome = server.split(body, form.boundary.text)
  expect_agrees(outcome, plain_split(body, form.boundary.text))
  expect (outcome.ending == "complete")
    == (body.size >= form.write_to_closing().size and not form.has_damaged_start())
}

// Opening text is made of these. With so few letters, a boundary often overlaps itself.
type Scrap = text(Symbol) | start_of_boundary(u8) | lone_return | lone_feed | line_break
type Symbols = List<Symbol> where 1 <= it.size <= 12
type Scraps = List<Scrap> where it.size <= 12

table Symbol | text: Str {
  dash       | "-"
  letter     | "a"
}

fn Scrap.write(self, boundary: Str) -> Text {
  match self {
    :text(symbol) => symbol.text
    :start_of_boundary(n) => "--{boundary}"[..Int(n) % (boundary.size + 3)]
    :lone_return => "\r"
    :lone_feed => "\n"
    :line_break => "\r\n"
  }
}

test "any opening text is ignored or refused as the plain version does it, and as soon" (
  symbols: Symbols,
  scraps: Scraps,
  server: Server,
) {
  boundary = symbols.map(symbol => symbol.text).join("")
  opening = scraps.map(scrap => scrap.write(boundary)).join("")
  whole = "{opening}\r\n--{boundary}\r\n{Head.field.write(0)}one\r\n--{boundary}--"
  for size in 0..=whole.size {
    expect_agrees(server.split(whole[..size], boundary), plain_split(whole[..size], boundary))
  }
}

// A change to a body. It's made at or near a line break, since that's where the rules are.
data Damage { line: u8, offset: Nearby, removed: Few, inserted: Insert }
type Nearby = Int where -3 <= it <= 3

table Insert  | text: Str {
  nothing     | ""
  letter      | "q"
  space       | " "
  zero        | "\u{0}"
  dashes      | "--"
  lone_return | "\r"
  lone_feed   | "\n"
  line_break  | "\r\n"
  delimiter   | "\r\n--b"
  name        | "; name=again"
  encoding    | "\r\nContent-Transfer-Encoding: base64"
}

fn Damage.apply(self, body: [u8]) -> List<u8> {
  var line_ends = List<Int>()
  for at in 0..=body.size {
    if at == body.size or body[at..].starts_with("\r\n") { line_ends.push(at) }
  }

  at = (line_ends[Int(@line) % line_ends.size] + @offset).clamp(0, body.size)
  concat([body[..at], @inserted.text, body[min(at + @removed, body.size)..]])
}

test "a damaged body is read or refused as the plain version does it" (
  form: Form,
  first: Damage,
  second: Damage?,
  limit: u8?,
  server: Server,
) {
  var body = first.apply(form.write())
  if second is some(damage) { body = damage.apply(body) }
  max_header_bytes = limit.map(n => Int(n)) else default_max_header_bytes
  outcome = server.split(body, form.boundary.text, max_header_bytes)
  expect_agrees(outcome, plain_split(body, form.boundary.text, max_header_bytes))
}

// Generated damage may miss a rare refusal, so this tries every place in one small form.
test "every small change to a form is read or refused as the plain version does it" {
  body = "hi\r\n--b \r\n{Head.field.write(0)}x\r\n--b\r\n{Head.field.write(1)}--b--\t\r\nbye"
  server = Server { chunk_sizes: [], last_chunk: each(:byte, :whole), pauses: [], skips: [] }
  var endings = Set<Text>()
  for at in 0..body.size {
    for insert in Insert.all {
      for after in [body[at..], body[at + 1..], ""] {
        changed = "{body[..at]}{insert.text}{after}"
        outcome = server.split(changed, "b", 50)
        expect_agrees(outcome, plain_split(changed, "b", 50))
        endings.add(outcome.ending)
      }
    }
  }

  expect endings.keys().sorted() == [
    "bad_boundary_line",
    "bad_disposition",
    "bad_header",
    "complete",
    "damaged_first_boundary",
    "headers_too_large",
    "incomplete",
  ]
}

test "all content has been delivered by the end of a push, unless it might be a boundary" (
  pieces: List<Piece>,
  boundary: Boundary,
  server: Server,
) {
  content = concat(["q", write_content(pieces, boundary.text)])
  body = concat(["--{boundary.text}\r\n{Head.field.write(0)}", content])
  lines = ["\r\n--{boundary.text}\r\n", "\r\n--{boundary.text}--"]
  var certain = 0
  while not lines.any(line => line.bytes.starts_with(content[certain..])) { certain += 1 }

  outcome = Server { ..server, skips: [] }.split(body, boundary.text)
  expect outcome.parts[0].content == content[..certain]
}

// The plain version of the limit on a file name. It drops a character at a time.
fn plain_shorten(name: Str, limit: Int?) -> Text? {
  most = limit else return name
  if name.size <= most { return name }

  var kept: Text = name, extension = ""
  if name.cut_last('.') is (before, some(after)) and not before.is_empty() {
    last = ".{after}"
    if last.size <= 16 and name.first_chars(1).size + last.size <= most {
      (kept, extension) = (before, last)
    }
  }

  while kept.size + extension.size > most { _ = kept.pop() }
  if not extension.is_empty() { return kept + extension }

  while kept.ends_with(".") or kept.ends_with(" ") { _ = kept.pop() }
  if kept.is_empty() { none } else { kept.split('.').list().join("_") }
}

// The plain version of the limits. It reads the allowed bytes as if there were none, and then looks
// for the first part that breaks one.
fn plain_split_within(body: [u8], boundary: Str, limits: Limits, skipped: [Bool]) -> Outcome {
  size = min(body.size, limits.max_body_bytes else body.size)
  unlimited = plain_split(body[..size], boundary)
  var parts = List<ModelPart>()
  for index, part in unlimited.parts {
    if limits.max_parts == index { return Outcome { parts, ending: "too_many_parts" } }

    var head = part.head
    if part.head.file_name is some(name) {
      head.file_name = plain_shorten(name, limits.max_file_name_bytes)
    }

    usual = if head.is_file { limits.max_file_bytes } else { limits.max_field_bytes }
    limit = limits.named.first_where(entry => entry.name == head.name)?.max_bytes else usual
    if skipped.get(index) != true and limit is some(most) and part.content.size > most {
      parts.push(ModelPart { head, content: part.content[..most] })
      return Outcome { parts, ending: "{if head.is_file { "file" } else { "field" }}_too_large" }
    }

    parts.push(ModelPart { ..part, head })
  }

  is_too_large = size < body.size and unlimited.ending is "complete" | "incomplete"
  Outcome { parts, ending: if is_too_large { "body_too_large" } else { unlimited.ending } }
}

// Returns how the body ended.
fn Server.expect_keeps_limits(self, body: [u8], boundary: Str, limits: Limits) -> Text {
  outcome = @split(body, boundary, limits: limits)
  skipped = outcome.parts.map(part => part.is_skipped)
  expect_agrees(outcome, plain_split_within(body, boundary, limits, skipped))
  outcome.ending
}

// `cut` says how much of the body is over its limit, and `named` has an item for each part.
data DrawnLimits { cut: u16?, parts: u8?, file: u8?, field: u8?, named: List<u8?>, file_name: Few? }

test "any limits are kept as the plain version keeps them" (
  form: Form,
  damage: Damage?,
  drawn: DrawnLimits,
  server: Server,
) {
  body = if damage is some(change) { change.apply(form.write()) } else { form.write() }
  names = List.filled_by(drawn.named.size, index => "n{index}")
  var named = List<NamedLimit>()
  for index, limit in reverse drawn.named {
    if limit is some(max_bytes) {
      named.push(NamedLimit { name: names[index].bytes, max_bytes })
    }
  }

  limits = Limits {
    max_body_bytes: drawn.cut.map(cut => body.size - Int(cut) % (body.size + 1)),
    max_parts: drawn.parts.map(n => Int(n)),
    max_file_bytes: drawn.file.map(n => Int(n)),
    max_field_bytes: drawn.field.map(n => Int(n)),
    named,
    max_file_name_bytes: drawn.file_name,
  }

  _ = server.expect_keeps_limits(body, form.boundary.text, limits)
}

// A file name is made of these, so that it has many dots, and characters of every size.
table Glyph   | text: Str {
  dot         | "."
  space       | " "
  slash       | "/"
  one_byte    | "a"
  two_bytes   | "é"
  three_bytes | "写"
  four_bytes  | "\u{1f600}"
  long_word   | "abcdefghijklm"
}

type Glyphs = List<Glyph> where it.size <= 12

test "any file name is shortened as the plain version does it, for every limit" (
  glyphs: Glyphs,
  server: Server,
) {
  name = glyphs.map(glyph => glyph.text).join("")
  head = "Content-Disposition: form-data; name=f; filename=\"{name}\"\r\n\r\n"
  body = "--b\r\n{head}one\r\n--b\r\n{Head.typed.write(1)}two\r\n--b--"
  for max_file_name_bytes in 0..=name.size {
    expect server.expect_keeps_limits(body, "b", Limits { max_file_name_bytes }) == "complete"
  }
}

test "shortening file names changes nothing else, even in a form that's refused" (
  form: Form,
  damage: Damage?,
  max_file_name_bytes: Few,
  max_file_bytes: Few?,
  server: Server,
) {
  body = if damage is some(change) { change.apply(form.write()) } else { form.write() }
  others = Limits { max_file_bytes }
  var wanted = server.split(body, form.boundary.text, limits: others)
  for edit part in wanted.parts {
    if part.head.file_name is some(name) and name.size > max_file_name_bytes {
      part.head.file_name = plain_shorten(name, max_file_name_bytes)
    }
  }

  limits = Limits { ..others, max_file_name_bytes }
  expect server.split(body, form.boundary.text, limits: limits) == wanted
}

// Drawn limits seldom meet at one byte, so this tries every pair in one small form.
test "every body limit and content limit together are kept as the plain version keeps them" {
  file = "--b\r\n{Head.file.write(0)}--bq\r\n--b\r\r\n"
  body = "hi\r\n{file}--b \r\n{Head.field.write(1)}one\r\n--b-two\r\r\n--b--\r\nbye"
  skip: Skip? = each(none, :by_reply(1), :in_pause(1))
  pauses = List.filled(each(0, 100), true)
  server = Server { chunk_sizes: [], last_chunk: each(:byte, :whole), pauses, skips: [skip] }
  max_parts = each(1, 2)
  for max_body_bytes in 0..=body.size {
    for most in 0..=13 {
      limits = Limits { max_body_bytes, max_parts, max_file_bytes: most, max_field_bytes: most }
      _ = server.expect_keeps_limits(body, "b", limits)
    }
  }
}

test "a form that only just fits its limits arrives as it would with none" (
  form: Form,
  server: Server,
) {
  (body, boundary) = (form.write(), form.boundary.text)
  largest = form.parts.map(part => write_content(part.pieces, boundary).size).max()
  limits = Limits {
    max_body_bytes: body.size,
    max_parts: form.parts.size,
    max_file_bytes: largest,
    max_field_bytes: largest,
  }

  expect server.split(body, boundary, limits: limits) == server.split(body, boundary)
}

// What model.tests generates: forms, opening text, damage and file names.

import ../parse/headers { Part }

pub type Few = Int where 0 <= it <= 3

// Content is made of these, so that it's full of things that look like a boundary.
pub type Piece =
  | letter
  | byte(u8)
  | run(u8)
  | carriage_return
  | line_feed
  | dash
  | most_of_delimiter(u8)
  | delimiter_then(u8)

// No boundary has a `q`, which keeps two pieces from adding up to one.
fn write_piece(piece: Piece, boundary: Str) -> List<u8> {
  delimiter = "\r\n--{boundary}"
  match piece {
    :letter => "q"
    :byte(byte) => if delimiter.bytes.has(byte) { ['q', byte] } else { [byte] }
    :run(size) => List.filled_by(Int(size), at => u8(128 + at % 128))
    :carriage_return => "\r"
    :line_feed => "\n"
    :dash => "q-"
    :most_of_delimiter(n) => copy delimiter.bytes[..Int(n) % delimiter.size]
    :delimiter_then(n) => {
      concat([delimiter, ["q", "-q", "\rq", "\nq", "\r\r", "-\r", "\u{0}", "é"][Int(n) % 8]])
    }
  }
}

pub fn write_content(pieces: [Piece], boundary: Str) -> List<u8> {
  pieces.flat_map(piece => write_piece(piece, boundary))
}

// What follows a part's name in its headers, and what that means.
pub table Head | rest: Str                                  | file_name: Str? | content_type: Str? {
  field        | ""                                         | none            | none
  typed        | "\r\nX: --b\r\ncontent-type: text/html"    | none            | "text/html"
  file         | "; filename=\"../é\"\r\nContent-Type: a/b" | "é"             | "a/b"
  folded       | ";\r\n\tfilename*=UTF-8''a%2Fb\r\n "       | "b"             | none
}

pub fn Head.write(self, index: Int) -> Text {
  "Content-Disposition: form-data; name=n{index}{@rest}\r\n\r\n"
}

pub fn Head.part(self, index: Int) -> Part {
  Part {
    name: copy "n{index}".bytes,
    is_file: @file_name is not none,
    file_name: @file_name,
    content_type: @content_type.map(text => copy text.bytes),
  }
}

pub table Padding | text: Str {
  bare            | ""
  space           | " "
  tab             | "\t"
  several         | " \t "
}

pub table Boundary | text: Str {
  short            | "b"
  repeating        | "-a-a--a"
  browser          | "----WebKitFormBoundary7MA4YWxkTrZu0gW"
  long             | long_boundary
}

const long_boundary = "0123456789".repeat(20)

pub data Sent { padding: Padding, head: Head, pieces: List<Piece> }

// The epilogue may have whole boundaries in it.
pub data Form {
  boundary: Boundary,
  preamble: List<Piece>?,
  parts: List<Sent>,
  last_padding: Padding,
  epilogue: List<Sent>?,
}

fn write_parts(parts: [Sent], boundary: Str) -> List<u8> {
  var body = List<u8>()
  for index, part in parts {
    body.extend("--{boundary}{part.padding.text}\r\n{part.head.write(index)}")
    body.extend(concat([write_content(part.pieces, boundary), "\r\n"]))
  }

  body
}

// No piece is a whole boundary, so one that has the boundary string is a damaged one.
pub fn Form.has_damaged_start(self) -> Bool {
  write_content(@preamble else [], @boundary.text).contains("--{@boundary.text}")
}

// Writes the body as far as the end of the closing boundary.
pub fn Form.write_to_closing(self) -> List<u8> {
  boundary = @boundary.text
  preamble = @preamble.map(pieces => concat([write_content(pieces, boundary), "\r\n"])) else []
  concat([preamble, write_parts(@parts, boundary), "--{boundary}--"])
}

pub fn Form.write(self) -> List<u8> {
  epilogue = @epilogue.map(parts => concat(["\r\n", write_parts(parts, @boundary.text)])) else []
  concat([@write_to_closing(), @last_padding.text, epilogue])
}

// Opening text is made of these. With so few letters, a boundary often overlaps itself.
pub type Scrap = text(Symbol) | start_of_boundary(u8) | lone_return | lone_feed | line_break
pub type Symbols = List<Symbol> where 1 <= it.size <= 12
pub type Scraps = List<Scrap> where it.size <= 12

pub table Symbol | text: Str {
  dash           | "-"
  letter         | "a"
}

pub fn Scrap.write(self, boundary: Str) -> Text {
  match self {
    :text(symbol) => symbol.text
    :start_of_boundary(n) => "--{boundary}"[..Int(n) % (boundary.size + 3)]
    :lone_return => "\r"
    :lone_feed => "\n"
    :line_break => "\r\n"
  }
}

// A change to a body. It's made at or near a line break, since that's where the rules are.
pub data Damage { line: u8, offset: Nearby, removed: Few, inserted: Insert }
pub type Nearby = Int where -3 <= it <= 3

pub table Insert | text: Str {
  nothing        | ""
  letter         | "q"
  space          | " "
  zero           | "\u{0}"
  dashes         | "--"
  lone_return    | "\r"
  lone_feed      | "\n"
  line_break     | "\r\n"
  delimiter      | "\r\n--b"
  name           | "; name=again"
  encoding       | "\r\nContent-Transfer-Encoding: base64"
}

pub fn Damage.apply(self, body: [u8]) -> List<u8> {
  var line_ends = List<Int>()
  for at in 0..=body.size {
    if at == body.size or body[at..].starts_with("\r\n") { line_ends.push(at) }
  }

  at = (line_ends[Int(@line) % line_ends.size] + @offset).clamp(0, body.size)
  concat([body[..at], @inserted.text, body[min(at + @removed, body.size)..]])
}

// A file name is made of these, so that it has many dots, and characters of every size.
pub table Glyph | text: Str {
  dot           | "."
  space         | " "
  slash         | "/"
  one_byte      | "a"
  two_bytes     | "é"
  three_bytes   | "写"
  four_bytes    | "\u{1f600}"
  long_word     | "abcdefghijklm"
}

pub type Glyphs = List<Glyph> where it.size <= 12

// Writes a part's headers in generated ways, and checks that they're read as they were meant.

import ../parse/file_name
import ../parse/headers { Part }

// Names and values are made of these, which all mean something somewhere in a header.
table Symbol | text: Str {
  letter     | "a"
  accent     | "é"
  space      | " "
  semicolon  | ";"
  equals     | "="
  colon      | ":"
  quote      | `"`
  backslash  | `\`
  slash      | "/"
  dot        | "."
  percent    | "%22"
  apostrophe | "'"
  parameter  | "; name="
}

fn join(symbols: [Symbol]) -> Text { symbols.map(symbol => symbol.text).join("") }

fn quote(symbols: [Symbol]) -> Text {
  escaped = join(symbols).replace(`\`, `\\`).replace(`"`, `\"`)
  "\"{escaped}\""
}

table Gap  | text: Str {
  nothing  | ""
  space    | " "
  tab      | "\t"
  fold     | "\r\n "
  tab_fold | " \r\n\t"
}

// How one header or parameter is written. They're sorted by `place`.
data Style { place: u8, is_upper_case: Bool, gap: Gap }
data Item { style: Style, name: Text, value: Text }
data Value { style: Style, symbols: List<Symbol> }

fn Item.write(self, separator: Str) -> Text {
  name = if @style.is_upper_case { @name.upper_ascii() } else { @name }
  "{name}{separator}{@style.gap.text}{@value}{@style.gap.text}"
}

data Head {
  disposition: Style,
  name: Value,
  plain_file_name: Value?,
  extended_file_name: Value?,
  content_type: Style?,
  // These have no meaning, so they may be repeated.
  other_parameters: List<Value>,
  other_headers: List<Value>,
}

fn Head.parameters(self) -> List<Item> {
  var items: List<Item> = [Item { style: @name.style, name: "name", value: quote(@name.symbols) }]
  if @plain_file_name is some(plain) {
    items.push(Item { style: plain.style, name: "filename", value: quote(plain.symbols) })
  }

  if @extended_file_name is some(extended) {
    value = "UTF-8'en'{join(extended.symbols).percent_encode()}"
    items.push(Item { style: extended.style, name: "filename*", value })
  }

  items
}

// Returns the headers that have a meaning, with these parameters in the Content-Disposition.
fn Head.lines(self, parameters: [Item]) -> List<Item> {
  others = @other_parameters.map(other => {
    Item { style: other.style, name: "filenames", value: quote(other.symbols) }
  })

  var value = "form-data"
  for item in (others + copy parameters).sorted_by(item => item.style.place) {
    value.add(";{item.style.gap.text}{item.write("=")}")
  }

  var items: List<Item> = [Item { style: @disposition, name: "Content-Disposition", value }]
  if @content_type is some(style) {
    items.push(Item { style, name: "Content-Type", value: "a/b; name=c" })
  }

  items
}

fn Head.write(self, lines: [Item]) -> Text {
  others = @other_headers.map(other => {
    Item { style: other.style, name: "Content-Types", value: join(other.symbols) }
  })

  all = (others + copy lines).sorted_by(item => item.style.place)
  all.map(item => item.write(":") + "\r\n").join("") + "\r\n"
}

test "headers mean the same in any order, case, spacing and folding" (head: Head) {
  sent_name = head.extended_file_name else head.plain_file_name
  expect headers.read_part(head.write(head.lines(head.parameters()))) == Part {
    name: copy join(head.name.symbols).bytes,
    is_file: sent_name is not none,
    file_name: if sent_name is some(sent) { file_name.clean(join(sent.symbols)) } else { none },
    content_type: head.content_type.map(_ => copy "a/b; name=c".bytes),
  }
}

test "a parameter that has a meaning can't be repeated" (head: Head, style: Style) {
  parameters = head.parameters()
  for item in parameters {
    written = head.write(head.lines(parameters + [Item { ..item, style }]))
    expect headers.read_part(written) fails :bad_disposition
  }
}

test "a header that has a meaning can't be repeated" (head: Head, style: Style) {
  lines = head.lines(head.parameters())
  for item in lines {
    expect headers.read_part(head.write(lines + [Item { ..item, style }])) fails :bad_header
  }
}

test "a zero byte or a lone CR or LF is refused anywhere" (head: Head, place: u16) {
  written = head.write(head.lines(head.parameters()))
  at = Int(place) % written.size
  for byte in "\u{0}\r\n".bytes {
    damaged = concat([written.bytes[..at], ['q', byte, 'q'], written.bytes[at..]])
    expect headers.read_part(damaged) fails :bad_header
  }
}

table Encoding     | text: Str          | changes_content: Bool {
  base64           | "base64"           | true
  quoted_printable | "quoted-printable" | true
  binary           | "binary"           | false
  eight_bit        | "8bit"             | false
  empty            | ""                 | false
  longer           | "base64url"        | false
  shorter          | "quoted"           | false
}

// Each bit of `capitals` gives the case of one letter.
data Mark { style: Style, encoding: Encoding, capitals: u16 }
type Marks = List<Mark> where it.size <= 3

fn Mark.line(self) -> Item {
  var value = List<u8>()
  for at, byte in @encoding.text.bytes {
    value.push(if ((@capitals >> at) & 1) == 1 { byte.upper_ascii() } else { byte })
  }

  Item { style: @style, name: "Content-Transfer-Encoding", value: value.utf8_lossy() }
}

test "a part is refused if any header marks it as encoded, and is otherwise the same" (
  head: Head,
  marks: Marks,
) {
  lines = head.lines(head.parameters())
  marked = head.write(lines + marks.map(mark => mark.line()))
  if marks.any(mark => mark.encoding.changes_content) {
    expect headers.read_part(marked) fails :encoded_part
  } else {
    expect headers.read_part(marked) == headers.read_part(head.write(lines))
  }
}

test "an encoding never hides another problem" (head: Head, mark: Mark, style: Style) {
  lines = head.lines(head.parameters()) + [mark.line()]
  expect headers.read_part(head.write(lines + [Item { ..lines[0], style }])) fails :bad_header
  expect headers.read_part(head.write(head.lines([]) + [mark.line()])) fails :bad_disposition
}

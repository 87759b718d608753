// Scans the chunks in turn, and shows the content as it is, a boundary as `<ending>` and the end of
// each chunk as `|`.
fn show(edit scanner: Scanner, chunks: [Str]) -> Text {
  var shown = ""
  for chunk in chunks {
    var rest = chunk.bytes
    while not rest.is_empty() {
      match scanner.scan(rest) {
        :content(size) => {
          shown.add(rest[..size].utf8_lossy())
          rest = rest[size..]
        }
        :released(bytes) => shown.add(bytes.utf8_lossy())
        :held => break
        :boundary(ending, size) => {
          shown.add("<{ending.name}>")
          rest = rest[size..]
        }
      }
    }

    shown.add("|")
  }

  shown
}

fn mid_line(chunks: [Str]) -> Text {
  var scanner = Scanner.new("xyz")
  show(edit scanner, chunks)
}

fn at_line_start(chunks: [Str]) -> Text {
  var scanner = Scanner.new("xyz")
  scanner.start_line()
  show(edit scanner, chunks)
}

test "each kind of boundary is found" {
  expect mid_line(["a\r\n--xyz\r\nb\r\n--xyz--c"]) == "a<line_break>b<dashes>c|"
  expect mid_line(["a\r\n--xyz \r\n\r\n--xyz\tb"]) == "a<space>\r\n<tab>b|"
  expect mid_line(["a\r", "\n--x", "yz", "\r", "\nb"]) == "a||||<line_break>b|"
}

test "most of a boundary is content" {
  text = each("\r\n--xy!", "\r\n--xyzz", "\r\n--xyz-a", "\r\n--xyz\ra", "\n--xyz\r\na", "--xyz--")
  cut = each(0..=text.size)
  expect mid_line([text[..cut], text[cut..]]).replace("|", "") == text
}

test "a boundary is found straight after most of one" {
  text = each("\r", "\r\n", "\r\n--xy", "\r\n--xyz-", "\r\n--xyz\r")
  expect mid_line(["{text}\r\n--xyz--"]) == "{text}<dashes>|"
  expect mid_line([text, "\r\n--xyz--"]) == "|{text}<dashes>|"
}

test "bytes are held only while they might be a boundary" {
  expect mid_line(["abc\r\n-", "-x", "!"]) == "abc||\r\n--x!|"
  expect mid_line(["abc\r\n--xz"]) == "abc\r\n--xz|"
  expect mid_line(["\r", "\r", "\r"]) == "|\r|\r|"
}

test "at the start of a line, a boundary needs no line break, and none is made up" {
  expect at_line_start(["--x", "yz--"]) == "|<dashes>|"
  expect at_line_start(["--x", "!"]) == "|--x!|"
  expect at_line_start(["\r\n--xyz--"]) == "<dashes>|"
}

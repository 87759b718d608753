const content_type = "multipart/form-data; boundary=xyz"

// Writes a line break as `~`, to keep the examples short.
fn crlf(text: Str) -> Text { text.replace("~", "\r\n") }

fn head(name: Str) -> Text { "Content-Disposition: form-data; name={name}~~" }

fn show_event(event: Event) -> Text {
  match event {
    :part_begin(part) if part.is_file => "<{part.name.utf8_lossy()} {part.file_name else "?"}>"
    :part_begin(part) => "<{part.name.utf8_lossy()}>"
    :content(bytes) => {
      expect not bytes.is_empty()
      bytes.utf8_lossy()
    }
    :part_end => "</>"
  }
}

fn record(edit shown: Text, event: Event, reply: Reply) -> Reply {
  shown.add(show_event(event))
  reply
}

// Shows a body's events, and then its problem if it has one.
fn show(body: Str, chunk_size: Size, max_header_bytes: Size = 100) -> Text {
  var splitter = Splitter.new(content_type, max_header_bytes), shown = ""
  {
    for chunk in crlf(body).bytes.chunks(chunk_size) {
      _ = splitter.push(chunk, event => record(edit shown, event, :proceed))
    }

    splitter.finish()
  } catch problem {
    shown.add(" {problem.name}")
  }

  shown.replace("\r\n", "~")
}

fn split(body: Str, max_header_bytes: Size = 100) -> Text {
  whole = show(body, 1000, max_header_bytes)
  for chunk_size in 1..=12 { expect show(body, chunk_size, max_header_bytes) == whole }
  whole
}

test "a form is split into its fields and files" {
  body = "--xyz~{head("a")}one~--xyz~{head("b; filename=../c.txt")}two~lines~~--xyz--~"
  expect split(body) == "<a>one</><b c.txt>two~lines~</>"
}

test "a form or a part may be empty" {
  expect split("--xyz--") == ""
  expect split("--xyz~{head("a")}~--xyz~{head("b")}--xyz--") == "<a></><b></>"
}

test "text before the first boundary and after the last is ignored, and so is padding" {
  body = "hello --xy~--xyz \t~{head("a")}one~--xyz\t~{head("b")}two~--xyz-- ~--xyz~{head("c")}"
  expect split(body) == "<a>one</><b>two</>"
}

const file_a = "Content-Disposition: form-data; name=\"a\"; filename=\"a.txt\"~~one~"
const file_b = "Content-Disposition: form-data; name=\"b\"; filename=\"b.txt\"~~two~"

test "a form whose first boundary is damaged is refused, with no events" {
  first = each("\u{feff}--xyz~", "--xyz\n", "\n--xyz~", "---xyz~", "--xyzq~--xyz~")
  expect split("{first}{file_a}--xyz~{file_b}--xyz--~") == " damaged_first_boundary"
  expect split("{first}{file_a}--xyz--") == " damaged_first_boundary"
}

test "a damaged first boundary is refused by the push that makes it certain" {
  text = each("\u{feff}--xyz", "hi --xyz", "\r--xyz", "--xyz\n", "--xyz-q", "hi~--xyz\r\r")
  body = crlf(text)
  var splitter = Splitter.new(content_type)
  for chunk in body.bytes[..body.size - 1].chunks(each(1, 1000)) {
    _ = splitter.push(chunk, _ => panic("an event came"))
  }

  last = body.bytes.last_items(1)
  expect splitter.push(last, _ => panic("an event came")) fails :damaged_first_boundary
}

expect describe(:damaged_first_boundary).starts_with("the first boundary is damaged")

test "a first boundary isn't damaged if it's cut off, or has text after a blank or its dashes" {
  expect split(each("--xyz", "--xyz-", "hi~--xyz\r")) == " incomplete"
  expect split(each("--xyz x~", "--xyz--x")) == " bad_boundary_line"
}

test "most of a boundary may come before the first one" {
  expect split("See --xy or -xyz~--xyz~{file_a}--xyz--~bye --xyz~") == "<a a.txt>one</>"
  expect split("--xy~z~--xyz~{file_a}--xyz--") == "<a a.txt>one</>"
}

test "the closing boundary's line may end in a lone LF or CR" {
  line_end = each("\n", " \t\n", "\r", "\nbye", "\rbye")
  expect split("--xyz~{head("a")}one~--xyz--{line_end}") == "<a>one</>"
}

test "any other boundary's line has to end in CR LF" {
  expect split("--xyz\n{head("a")}one\n--xyz--\n") == " damaged_first_boundary"
  expect split("--xyz~{head("a")}one~--xyz \n{head("b")}~--xyz--") == "<a>one bad_boundary_line"
}

test "content that has most of a boundary comes out as it went in" {
  content = each("--xy", "--xyzz", "~--xy~--xy", "a~--xyz-", "a~--xyz\r", "a\n--xyz~", "a~--xyz\nb")
  expect split("--xyz~{head("a")}{content}~--xyz--") == "<a>{content}</>"
}

test "all that was held back of a long boundary comes out" {
  boundary = "b".repeat(256)
  held = crlf("one~--{boundary}-")
  var splitter = Splitter.new("multipart/form-data; boundary={boundary}"), shown = ""
  for chunk in [crlf("--{boundary}~{head("a")}{held}"), crlf("two~--{boundary}--")] {
    _ = splitter.push(chunk, event => record(edit shown, event, :proceed))
  }

  expect shown == "<a>{held}two</>"
}

test "a boundary string may have 256 bytes, with or without quotes" {
  (boundary, quote) = ("x".repeat(256), each("", `"`))
  var splitter = Splitter.new("multipart/form-data; boundary={quote}{boundary}{quote}"), shown = ""
  body = crlf("--{boundary}~{head("a")}hello~--{boundary}--")
  for chunk in body.bytes.chunks(each(1, 1000)) {
    _ = splitter.push(chunk, event => record(edit shown, event, :proceed))
  }

  splitter.finish()
  expect shown == "<a>hello</>"
}

test "a longer boundary string is refused before any body" {
  (boundary, quote) = ("x".repeat(each(257, 65_536)), each("", `"`))
  header = "multipart/form-data; boundary={quote}{boundary}{quote}"
  expect Splitter.new(header) fails :bad_content_type
}

test "text after a boundary is refused" {
  expect split("--xyz~{head("a")}one~--xyz two~--xyz--") == "<a>one bad_boundary_line"
  expect split("--xyz~{head("a")}one~--xyz \rtwo~--xyz--") == "<a>one bad_boundary_line"
  expect split("--xyz~{head("a")}one~--xyz--two~--xyz--") == "<a>one</> bad_boundary_line"
}

test "a body that ends early is incomplete, and its last part doesn't end" {
  body = crlf("--xyz~{head("a")}one~--xyz ~{head("b")}two~--xyz--")
  shown = split(body[..each(0..body.size)])
  expect shown.ends_with(" incomplete") and not shown.contains("two</>")
}

test "a part's headers have to be well formed" {
  expect split("--xyz~~one~--xyz--") == " bad_disposition"
  expect split("--xyz~A: 1~--xyz~{head("b")}two~--xyz--") == " bad_header"
}

test "each part's headers may be as large as the limit, and no larger" {
  body = "--xyz~{head("a")}1~--xyz~{head("b")}2~--xyz--"
  size = crlf(head("a")).size
  chunk_size = each(1, 7, 1000)
  expect show(body, chunk_size, size) == "<a>1</><b>2</>"
  expect show(body, chunk_size, size - 1) == " headers_too_large"
}

// Sends a field, and then a file that has these header lines too.
fn split_with_headers(lines: Str) -> Text {
  split("--xyz~{head("t")}hello~--xyz~{lines}~{head("f; filename=a")}b25l~--xyz--", 200)
}

test "an encoded part is refused in place of its beginning" {
  lines = each(
    "Content-Transfer-Encoding: base64",
    "content-transfer-encoding:  Quoted-Printable",
    "Content-Transfer-Encoding: base64~Content-Transfer-Encoding: binary",
    "Content-Transfer-Encoding: binary~Content-Transfer-Encoding: base64",
  )

  expect split_with_headers(lines) == "<t>hello</> encoded_part"
}

test "any other Content-Transfer-Encoding is ignored" {
  value = each("binary", "8bit", "7bit", "utf-8", "")
  expect split_with_headers("Content-Transfer-Encoding: {value}") == "<t>hello</><f a>b25l</>"
}

test "any other problem in an encoded part's headers wins" {
  start = "--xyz~Content-Transfer-Encoding: base64~"
  expect split("{start}~b25l~--xyz--") == " bad_disposition"
  expect split("{start}no colon~{head("a")}b25l~--xyz--") == " bad_header"
  expect split("{start}{head("a")}b25l~--xyz--", 50) == " headers_too_large"
  expect split(start) == " incomplete"
}

test "a nested form is one part's content, in a field or a file" {
  nested = "--C~Content-Disposition: attachment; filename=a.txt~~hello~--C--"
  field = "Content-Type: Multipart/Mixed; boundary=C~{head("f")}{nested}"
  file = "Content-Type: multipart/related~{head("g; filename=page.mht")}hello"
  expect split("--xyz~{field}~--xyz~{file}~--xyz--", 200) == "<f>{nested}</><g page.mht>hello</>"
}

test "a splitter that has failed stays failed" {
  var splitter = Splitter.new(content_type), shown = ""
  for chunk in ["--xyz !", "", crlf("~{head("a")}~--xyz--")] {
    expect splitter.push(
      chunk,
      event => record(edit shown, event, :proceed),
    ) fails :bad_boundary_line
  }

  expect splitter.finish() fails :bad_boundary_line
  expect shown == ""
}

// Pushes the chunks, and gives `reply` to each event that's shown as `trigger`. A pause is a `|`.
fn show_replying(chunks: [Str], trigger: Str, reply: Reply, skips_in_pause: Bool = false) -> Text {
  var splitter = Splitter.new(content_type), shown = ""
  for chunk in chunks {
    text = crlf(chunk)
    var rest = text.bytes
    loop {
      progress = splitter.push(rest, event => {
        record(edit shown, event, if show_event(event) == trigger { reply } else { :proceed })
      })

      rest = rest[progress.used..]
      if not progress.is_paused { break }
      shown.add("|")
      if skips_in_pause { splitter.skip_part() }
    }

    expect rest.is_empty()
  }

  splitter.finish()
  shown.replace("\r\n", "~")
}

// The first part's content comes in three events: "one", the bytes that were held back, and "two".
const two_parts: [Str; 2] = [
  "--xyz~Content-Disposition: form-data; name=a~~one~--x",
  "two~--xyz~Content-Disposition: form-data; name=b~~three~--xyz--",
]

test "a pause comes straight after its event, and the rest follows it" {
  expect show_replying(two_parts, "<a>", :pause) == "<a>|one~--xtwo</><b>three</>"
  expect show_replying(two_parts, "one", :pause) == "<a>one|~--xtwo</><b>three</>"
  expect show_replying(two_parts, "\r\n--x", :pause) == "<a>one~--x|two</><b>three</>"
  expect show_replying(two_parts, "</>", :pause) == "<a>one~--xtwo</>|<b>three</>|"
}

test "a skip drops the rest of its own part and no more" {
  expect show_replying(two_parts, "<a>", :skip) == "<a><b>three</>"
  expect show_replying(two_parts, "one", :skip) == "<a>one<b>three</>"
  expect show_replying(two_parts, "\r\n--x", :skip) == "<a>one~--x<b>three</>"
  expect show_replying(two_parts, "two", :skip) == "<a>one~--xtwo<b>three</>"
  expect show_replying(two_parts, "</>", :skip) == "<a>one~--xtwo</><b>three</>"
}

test "a part can be skipped during a pause" {
  expect show_replying(two_parts, "<a>", :pause, true) == "<a>|<b>three</>"
  expect show_replying(two_parts, "one", :pause, true) == "<a>one|<b>three</>"
  expect show_replying(two_parts, "\r\n--x", :pause, true) == "<a>one~--x|<b>three</>"
  expect show_replying(two_parts, "</>", :pause, true) == "<a>one~--xtwo</>|<b>three</>|"
}

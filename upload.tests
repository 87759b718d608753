// Examples of splitting a body, with no limits. tests/transcript.tests explains the notation.

import ./tests/transcript { Recorder, content_type, crlf, head, new_splitter, split, split_with }

test "a form is split into its fields and files" {
  file = head("name=b; filename=../c.txt")
  body = "--xyz~{head("name=a")}one~--xyz~{file}two~lines~~--xyz--~"
  expect split(body) == "<a>one</><b c.txt>two~lines~</>"
}

test "a form or a part may be empty" {
  expect split("--xyz--") == ""
  expect split("--xyz~{head("name=a")}~--xyz~{head("name=b")}--xyz--") == "<a></><b></>"
}

test "text before the first boundary and after the last is ignored, and so is padding" {
  form = "--xyz \t~{head("name=a")}one~--xyz\t~{head("name=b")}two~--xyz-- ~"
  expect split("hello --xy~{form}--xyz~{head("name=c")}") == "<a>one</><b>two</>"
}

const file_a = head(`name="a"; filename="a.txt"`) + "one~"
const file_b = head(`name="b"; filename="b.txt"`) + "two~"

test "a form whose first boundary is damaged is refused, with no events" {
  first = each("\u{feff}--xyz~", "--xyz\n", "\n--xyz~", "---xyz~", "--xyzq~--xyz~")
  expect split("{first}{file_a}--xyz~{file_b}--xyz--~") == " damaged_first_boundary"
  expect split("{first}{file_a}--xyz--") == " damaged_first_boundary"
}

test "a damaged first boundary is refused by the push that makes it certain" {
  text = each("\u{feff}--xyz", "hi --xyz", "\r--xyz", "--xyz\n", "--xyz-q", "hi~--xyz\r\r")
  body = crlf(text)
  var splitter = new_splitter()
  for chunk in body[..body.size - 1].chunks(each(1, 1000)) {
    _ = splitter.push(chunk, _ => panic("an event came"))
  }

  last = body.last_items(1)
  expect splitter.push(last, _ => panic("an event came")) fails :damaged_first_boundary
}

expect describe(:damaged_first_boundary).starts_with("the first boundary is damaged")

test "a first boundary isn't damaged if it's cut off, or has text after a blank or its dashes" {
  expect split(each("--xyz", "--xyz-", "hi~--xyz\r")) == " incomplete"
  expect split(each("--xyz x~", "--xyz--x")) == " bad_boundary_line"
}

test "most of a boundary may come before the first one" {
  expect split("See --xy or -xyz~--xyz~{file_a}--xyz--~bye --xyz~") == "<a a.txt>one</>"
  expect split("--xy~z~--xyz~{file_a}--xyz--") == "<a a.txt>one</>"
}

test "the closing boundary's line may end in a lone LF or CR" {
  line_end = each("\n", " \t\n", "\r", "\nbye", "\rbye")
  expect split("--xyz~{head("name=a")}one~--xyz--{line_end}") == "<a>one</>"
}

test "any other boundary's line has to end in CR LF" {
  expect split("--xyz\n{head("name=a")}one\n--xyz--\n") == " damaged_first_boundary"
  expect split("--xyz~{head("name=a")}one~--xyz \n{head("name=b")}~--xyz--")
    == "<a>one bad_boundary_line"
}

test "content that has most of a boundary comes out as it went in" {
  content = each("--xy", "--xyzz", "~--xy~--xy", "a~--xyz-", "a~--xyz\r", "a\n--xyz~", "a~--xyz\nb")
  expect split("--xyz~{head("name=a")}{content}~--xyz--") == "<a>{content}</>"
}

test "all that was held back of a long boundary comes out" {
  boundary = "b".repeat(256)
  held = "one~--{boundary}-"
  var recorder = Recorder { splitter: Splitter.new("multipart/form-data; boundary={boundary}") }
  recorder.push("--{boundary}~{head("name=a")}{held}")
  recorder.push("two~--{boundary}--")
  expect recorder.transcript() == "<a>{held}two</>"
}

test "a boundary string may have 256 bytes, with or without quotes" {
  (boundary, quote) = ("x".repeat(256), each("", `"`))
  splitter = Splitter.new("multipart/form-data; boundary={quote}{boundary}{quote}")
  body = crlf("--{boundary}~{head("name=a")}hello~--{boundary}--")
  expect split_with(splitter, body) == "<a>hello</>"
}

test "a longer boundary string is refused before any body" {
  (boundary, quote) = ("x".repeat(each(257, 65_536)), each("", `"`))
  header = "multipart/form-data; boundary={quote}{boundary}{quote}"
  expect Splitter.new(header) fails :bad_content_type
}

test "text after a boundary is refused" {
  expect split("--xyz~{head("name=a")}one~--xyz two~--xyz--") == "<a>one bad_boundary_line"
  expect split("--xyz~{head("name=a")}one~--xyz \rtwo~--xyz--") == "<a>one bad_boundary_line"
  expect split("--xyz~{head("name=a")}one~--xyz--two~--xyz--") == "<a>one</> bad_boundary_line"
}

test "a body that ends early is incomplete, and its last part doesn't end" {
  body = crlf("--xyz~{head("name=a")}one~--xyz ~{head("name=b")}two~--xyz--")
  shown = split(body[..each(0..body.size)])
  expect shown.ends_with(" incomplete") and not shown.contains("two</>")
}

test "a form can go on after `finish` has found it incomplete" {
  var recorder = Recorder { splitter: new_splitter() }
  recorder.push("--xyz~{head("name=t")}hel")
  expect recorder.splitter.finish() fails :incomplete
  expect recorder.transcript() == "<t>hel"

  recorder.push("lo~--xyz--~")
  expect recorder.splitter.finish() succeeds
  expect recorder.transcript() == "<t>hello</>"
}

test "a part's headers have to be well formed" {
  expect split("--xyz~~one~--xyz--") == " bad_disposition"
  expect split("--xyz~A: 1~--xyz~{head("name=b")}two~--xyz--") == " bad_header"
}

test "a `filename*` in UTF-8 hides the plain name, even if it's empty" {
  file = head("name=f; filename=a.txt; filename*=UTF-8''")
  expect split("--xyz~{file}hello~--xyz--~") == "<f ?>hello</>"
}

test "a part that's named only by `name*` is refused" {
  expect split("--xyz~{head("name*=utf-8''caf%C3%A9")}hello~--xyz--~") == " bad_disposition"
}

test "each part's headers may be as large as the limit, and no larger" {
  body = crlf("--xyz~{head("name=a")}1~--xyz~{head("name=b")}2~--xyz--")
  size = crlf(head("name=a")).size
  expect split_with(Splitter.new(content_type, size), body) == "<a>1</><b>2</>"
  expect split_with(Splitter.new(content_type, size - 1), body) == " headers_too_large"
}

// Sends a field, and then a file that has these header lines too.
fn split_with_headers(lines: Str) -> Text {
  split("--xyz~{head("name=t")}hello~--xyz~{lines}~{head("name=f; filename=a")}b25l~--xyz--")
}

test "an encoded part is refused in place of its beginning" {
  lines = each(
    "Content-Transfer-Encoding: base64",
    "content-transfer-encoding:  Quoted-Printable",
    "Content-Transfer-Encoding: base64~Content-Transfer-Encoding: binary",
    "Content-Transfer-Encoding: binary~Content-Transfer-Encoding: base64",
  )

  expect split_with_headers(lines) == "<t>hello</> encoded_part"
}

test "any other Content-Transfer-Encoding is ignored" {
  value = each("binary", "8bit", "7bit", "utf-8", "")
  expect split_with_headers("Content-Transfer-Encoding: {value}") == "<t>hello</><f a>b25l</>"
}

test "any other problem in an encoded part's headers wins" {
  start = "--xyz~Content-Transfer-Encoding: base64~"
  expect split("{start}~b25l~--xyz--") == " bad_disposition"
  expect split("{start}no colon~{head("name=a")}b25l~--xyz--") == " bad_header"
  expect split(start) == " incomplete"

  body = crlf("{start}{head("name=a")}b25l~--xyz--")
  expect split_with(Splitter.new(content_type, 50), body) == " headers_too_large"
}

test "a nested form is one part's content, in a field or a file" {
  nested = "--C~Content-Disposition: attachment; filename=a.txt~~hello~--C--"
  field = "Content-Type: Multipart/Mixed; boundary=C~{head("name=f")}{nested}"
  file = "Content-Type: multipart/related~{head("name=g; filename=page.mht")}hello"
  expect split("--xyz~{field}~--xyz~{file}~--xyz--")
    == "<f (Multipart/Mixed; boundary=C)>{nested}</><g page.mht (multipart/related)>hello</>"
}

test "a splitter that has failed stays failed" {
  var recorder = Recorder { splitter: new_splitter() }
  for chunk in ["--xyz !", "", "~{head("name=a")}~--xyz--"] {
    expect recorder.push(chunk) fails :bad_boundary_line
  }

  expect recorder.splitter.finish() fails :bad_boundary_line
  expect recorder.transcript() == ""
}

// The first part's content comes in three events: "one", the bytes that were held back, and "two".
const two_parts: List<Text> = [
  "--xyz~{head("name=a")}one~--x",
  "two~--xyz~{head("name=b")}three~--xyz--",
]

// Pushes `two_parts`, and gives `reply` to each event that's shown as `trigger`. A pause is a `|`.
fn reply_at(trigger: Str, reply: Reply, skips_in_pause: Bool = false) -> Text {
  var recorder = Recorder { splitter: new_splitter() }
  for text in two_parts {
    chunk = crlf(text)
    var rest = chunk[..]
    loop {
      progress = recorder.push_replying(rest, so_far => {
        if so_far.ends_with(crlf(trigger)) { reply } else { :proceed }
      })

      rest = rest[progress.used..]
      if not progress.is_paused { break }
      recorder.given.push('|')
      if skips_in_pause { recorder.splitter.skip_part() }
    }
  }

  recorder.splitter.finish()
  recorder.transcript()
}

test "a pause comes straight after its event, and the rest follows it" {
  expect reply_at("<a>", :pause) == "<a>|one~--xtwo</><b>three</>"
  expect reply_at("one", :pause) == "<a>one|~--xtwo</><b>three</>"
  expect reply_at("~--x", :pause) == "<a>one~--x|two</><b>three</>"
  expect reply_at("</>", :pause) == "<a>one~--xtwo</>|<b>three</>|"
}

test "a skip drops the rest of its own part and no more" {
  expect reply_at("<a>", :skip) == "<a><b>three</>"
  expect reply_at("one", :skip) == "<a>one<b>three</>"
  expect reply_at("~--x", :skip) == "<a>one~--x<b>three</>"
  expect reply_at("two", :skip) == "<a>one~--xtwo<b>three</>"
  expect reply_at("</>", :skip) == "<a>one~--xtwo</><b>three</>"
}

test "a part can be skipped during a pause" {
  expect reply_at("<a>", :pause, skips_in_pause: true) == "<a>|<b>three</>"
  expect reply_at("one", :pause, skips_in_pause: true) == "<a>one|<b>three</>"
  expect reply_at("~--x", :pause, skips_in_pause: true) == "<a>one~--x|<b>three</>"
  expect reply_at("</>", :pause, skips_in_pause: true) == "<a>one~--xtwo</>|<b>three</>|"
}

test "a skip does nothing before a part has begun" {
  var recorder = Recorder { splitter: new_splitter() }
  recorder.splitter.skip_part()
  recorder.push("--xyz~Content")
  recorder.splitter.skip_part()
  recorder.push("-Disposition: form-data; name=t~~hello~--xyz--~")
  expect recorder.splitter.finish() succeeds
  expect recorder.transcript() == "<t>hello</>"
}

const content_type = "multipart/form-data; boundary=xyz"

// Writes a line break as `~`, to keep the examples short.
fn crlf(text: Str) -> Text { text.replace("~", "\r\n") }

fn head(name: Str) -> Text { "Content-Disposition: form-data; name={name}~~" }

fn show_event(event: Event) -> Text {
  match event {
    :part_begin(part) if part.is_file => "<{part.name.utf8_lossy()} {part.file_name else "?"}>"
    :part_begin(part) => "<{part.name.utf8_lossy()}>"
    :content(bytes) => {
      expect not bytes.is_empty()
      bytes.utf8_lossy()
    }
    :part_end => "</>"
  }
}

// Shows a body's events, and then its problem if it has one.
fn show(body: Str, chunk_size: Size, max_header_bytes: Size = 100) -> Text {
  var splitter = Splitter.new(content_type, max_header_bytes), shown = ""
  {
    for chunk in crlf(body).bytes.chunks(chunk_size) {
      splitter.push(chunk, event => shown.add(show_event(event)))
    }

    splitter.finish()
  } catch problem {
    shown.add(" {problem.name}")
  }

  shown.replace("\r\n", "~")
}

fn split(body: Str) -> Text {
  whole = show(body, 1000)
  for chunk_size in 1..=12 { expect show(body, chunk_size) == whole }
  whole
}

test "a form is split into its fields and files" {
  body = "--xyz~{head("a")}one~--xyz~{head("b; filename=../c.txt")}two~lines~~--xyz--~"
  expect split(body) == "<a>one</><b c.txt>two~lines~</>"
}

test "a form or a part may be empty" {
  expect split("--xyz--") == ""
  expect split("--xyz~{head("a")}~--xyz~{head("b")}--xyz--") == "<a></><b></>"
}

test "text before the first boundary and after the last is ignored, and so is padding" {
  body = "hello --xyz~--xyz \t~{head("a")}one~--xyz\t~{head("b")}two~--xyz-- ~--xyz~{head("c")}"
  expect split(body) == "<a>one</><b>two</>"
}

test "content that has most of a boundary comes out as it went in" {
  content = each("--xy", "--xyzz", "~--xy~--xy", "a~--xyz-", "a~--xyz\r", "a\n--xyz~", "a~--xyz\nb")
  expect split("--xyz~{head("a")}{content}~--xyz--") == "<a>{content}</>"
}

test "text after a boundary is refused" {
  expect split("--xyz~{head("a")}one~--xyz two~--xyz--") == "<a>one bad_boundary_line"
  expect split("--xyz~{head("a")}one~--xyz \rtwo~--xyz--") == "<a>one bad_boundary_line"
  expect split("--xyz~{head("a")}one~--xyz--two~--xyz--") == "<a>one</> bad_boundary_line"
}

test "a body that ends early is incomplete, and its last part doesn't end" {
  body = crlf("--xyz~{head("a")}one~--xyz ~{head("b")}two~--xyz--")
  shown = split(body[..each(0..body.size)])
  expect shown.ends_with(" incomplete") and not shown.contains("two</>")
}

test "a part's headers have to be well formed" {
  expect split("--xyz~~one~--xyz--") == " bad_disposition"
  expect split("--xyz~A: 1~--xyz~{head("b")}two~--xyz--") == " bad_header"
}

test "each part's headers may be as large as the limit, and no larger" {
  body = "--xyz~{head("a")}1~--xyz~{head("b")}2~--xyz--"
  size = crlf(head("a")).size
  chunk_size = each(1, 7, 1000)
  expect show(body, chunk_size, size) == "<a>1</><b>2</>"
  expect show(body, chunk_size, size - 1) == " headers_too_large"
}

test "a splitter that has failed stays failed" {
  var splitter = Splitter.new(content_type), events = 0
  for chunk in ["--xyz !", "", crlf("~{head("a")}~--xyz--")] {
    expect splitter.push(chunk, _ => { events += 1 }) fails :bad_boundary_line
  }

  expect splitter.finish() fails :bad_boundary_line
  expect events == 0
}

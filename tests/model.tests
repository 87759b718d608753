// Sends generated forms through the splitter. What arrives is compared with what was sent, and with
// a plain version.
//
// forms.tests generates the forms, server.tests pushes them, and plain.tests is the plain version.

import ../limits { Limits, NamedLimit }
import ../upload { default_max_header_bytes }
import ./forms { Boundary, Damage, Few, Form, Glyphs, Head, Insert, Piece, Scraps, Symbols }
import ./plain { ModelPart, Outcome, plain_shorten, plain_split, plain_split_within }
import ./server { Server, Skip }

// A part that's skipped never ends, and what came of it is the start of its content.
fn expect_agrees(got: Outcome, wanted: Outcome) {
  expect got.ending == wanted.ending and got.parts.size == wanted.parts.size
  for index, part in got.parts {
    whole = wanted.parts[index]
    if part.is_skipped {
      expect part.head == whole.head and not part.has_ended
      expect whole.content.starts_with(part.content)
    } else {
      expect part == whole
    }
  }
}

// Sends a body with these limits, and returns how it ended.
fn expect_keeps_limits(server: Server, body: [u8], boundary: Str, limits: Limits) -> Text {
  outcome = server.split(body, boundary, limits: limits)
  skipped = outcome.parts.map(part => part.is_skipped)
  expect_agrees(outcome, plain_split_within(body, boundary, limits, skipped))
  outcome.ending
}

test "every part arrives as it was sent, until it's skipped" (form: Form, server: Server) {
  var parts = List<ModelPart>()
  for index, sent in form.parts {
    content = forms.write_content(sent.pieces, form.boundary.text)
    parts.push(ModelPart { head: sent.head.part(index), content, has_ended: true })
  }

  outcome = server.split(form.write(), form.boundary.text)
  if form.has_damaged_start() {
    expect outcome == Outcome { parts: [], ending: "damaged_first_boundary" }
  } else {
    expect_agrees(outcome, Outcome { parts, ending: "complete" })
  }
}

test "a body that's cut anywhere is read as the plain version reads it" (
  form: Form,
  server: Server,
  cut: u16,
) {
  whole = form.write()
  body = whole[..whole.size - Int(cut) % (whole.size + 1)]
  outcome = server.split(body, form.boundary.text)
  expect_agrees(outcome, plain_split(body, form.boundary.text))
  expect (outcome.ending == "complete")
    == (body.size >= form.write_to_closing().size and not form.has_damaged_start())
}

test "any opening text is ignored or refused as the plain version does it, and as soon" (
  symbols: Symbols,
  scraps: Scraps,
  server: Server,
) {
  boundary = symbols.map(symbol => symbol.text).join("")
  opening = scraps.map(scrap => scrap.write(boundary)).join("")
  whole = "{opening}\r\n--{boundary}\r\n{Head.field.write(0)}one\r\n--{boundary}--"
  for size in 0..=whole.size {
    expect_agrees(server.split(whole[..size], boundary), plain_split(whole[..size], boundary))
  }
}

test "a damaged body is read or refused as the plain version does it" (
  form: Form,
  first: Damage,
  second: Damage?,
  limit: u8?,
  server: Server,
) {
  var body = first.apply(form.write())
  if second is some(damage) { body = damage.apply(body) }
  max_header_bytes = limit.map(n => Int(n)) else default_max_header_bytes
  outcome = server.split(body, form.boundary.text, max_header_bytes)
  expect_agrees(outcome, plain_split(body, form.boundary.text, max_header_bytes))
}

// Generated damage may miss a rare refusal, so this tries every place in one small form.
test "every small change to a form is read or refused as the plain version does it" {
  body = "hi\r\n--b \r\n{Head.field.write(0)}x\r\n--b\r\n{Head.field.write(1)}--b--\t\r\nbye"
  server = Server { chunk_sizes: [], last_chunk: each(:byte, :whole), pauses: [], skips: [] }
  var endings = Set<Text>()
  for at in 0..body.size {
    for insert in Insert.all {
      for after in [body[at..], body[at + 1..], ""] {
        changed = "{body[..at]}{insert.text}{after}"
        outcome = server.split(changed, "b", 50)
        expect_agrees(outcome, plain_split(changed, "b", 50))
        endings.add(outcome.ending)
      }
    }
  }

  expect endings.keys().sorted() == [
    "bad_boundary_line",
    "bad_disposition",
    "bad_header",
    "complete",
    "damaged_first_boundary",
    "headers_too_large",
    "incomplete",
  ]
}

test "all content has been delivered by the end of a push, unless it might be a boundary" (
  pieces: List<Piece>,
  boundary: Boundary,
  server: Server,
) {
  content = concat(["q", forms.write_content(pieces, boundary.text)])
  body = concat(["--{boundary.text}\r\n{Head.field.write(0)}", content])
  lines = ["\r\n--{boundary.text}\r\n", "\r\n--{boundary.text}--"]
  var certain = 0
  while not lines.any(line => line.bytes.starts_with(content[certain..])) { certain += 1 }

  outcome = Server { ..server, skips: [] }.split(body, boundary.text)
  expect outcome.parts[0].content == content[..certain]
}

// `cut` says how much of the body is over its limit, and `named` has an item for each part.
data DrawnLimits { cut: u16?, parts: u8?, file: u8?, field: u8?, named: List<u8?>, file_name: Few? }

test "any limits are kept as the plain version keeps them" (
  form: Form,
  damage: Damage?,
  drawn: DrawnLimits,
  server: Server,
) {
  body = if damage is some(change) { change.apply(form.write()) } else { form.write() }
  names = List.filled_by(drawn.named.size, index => "n{index}")
  var named = List<NamedLimit>()
  for index, limit in reverse drawn.named {
    if limit is some(max_bytes) {
      named.push(NamedLimit { name: names[index].bytes, max_bytes })
    }
  }

  limits = Limits {
    max_body_bytes: drawn.cut.map(cut => body.size - Int(cut) % (body.size + 1)),
    max_parts: drawn.parts.map(n => Int(n)),
    max_file_bytes: drawn.file.map(n => Int(n)),
    max_field_bytes: drawn.field.map(n => Int(n)),
    named,
    max_file_name_bytes: drawn.file_name,
  }

  _ = expect_keeps_limits(server, body, form.boundary.text, limits)
}

test "any file name is shortened as the plain version does it, for every limit" (
  glyphs: Glyphs,
  server: Server,
) {
  name = glyphs.map(glyph => glyph.text).join("")
  head = "Content-Disposition: form-data; name=f; filename=\"{name}\"\r\n\r\n"
  body = "--b\r\n{head}one\r\n--b\r\n{Head.typed.write(1)}two\r\n--b--"
  for max_file_name_bytes in 0..=name.size {
    expect expect_keeps_limits(server, body, "b", Limits { max_file_name_bytes }) == "complete"
  }
}

test "shortening file names changes nothing else, even in a form that's refused" (
  form: Form,
  damage: Damage?,
  max_file_name_bytes: Few,
  max_file_bytes: Few?,
  server: Server,
) {
  body = if damage is some(change) { change.apply(form.write()) } else { form.write() }
  others = Limits { max_file_bytes }
  var wanted = server.split(body, form.boundary.text, limits: others)
  for edit part in wanted.parts {
    if part.head.file_name is some(name) and name.size > max_file_name_bytes {
      part.head.file_name = plain_shorten(name, max_file_name_bytes)
    }
  }

  limits = Limits { ..others, max_file_name_bytes }
  expect server.split(body, form.boundary.text, limits: limits) == wanted
}

// Drawn limits seldom meet at one byte, so this tries every pair in one small form.
test "every body limit and content limit together are kept as the plain version keeps them" {
  file = "--b\r\n{Head.file.write(0)}--bq\r\n--b\r\r\n"
  body = "hi\r\n{file}--b \r\n{Head.field.write(1)}one\r\n--b-two\r\r\n--b--\r\nbye"
  skip: Skip? = each(none, :by_reply(1), :in_pause(1))
  pauses = List.filled(each(0, 100), true)
  server = Server { chunk_sizes: [], last_chunk: each(:byte, :whole), pauses, skips: [skip] }
  max_parts = each(1, 2)
  for max_body_bytes in 0..=body.size {
    for most in 0..=13 {
      limits = Limits { max_body_bytes, max_parts, max_file_bytes: most, max_field_bytes: most }
      _ = expect_keeps_limits(server, body, "b", limits)
    }
  }
}

test "a form that only just fits its limits arrives as it would with none" (
  form: Form,
  server: Server,
) {
  (body, boundary) = (form.write(), form.boundary.text)
  largest = form.parts.map(part => forms.write_content(part.pieces, boundary).size).max()
  limits = Limits {
    max_body_bytes: body.size,
    max_parts: form.parts.size,
    max_file_bytes: largest,
    max_field_bytes: largest,
  }

  expect server.split(body, boundary, limits: limits) == server.split(body, boundary)
}

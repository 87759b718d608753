// Examples of each limit that may refuse a form. tests/transcript.tests explains the notation, and
// tests/model.tests has generated forms.

import ../limits { Limits, NamedLimit }
import ../upload { Splitter }
import ./transcript { crlf, head, new_splitter, split }

// Each of these two is all that comes before a part's content.
const file = "--xyz~" + head(`name="f"; filename="a.txt"`)
const field = "--xyz~" + head(`name="t"`)
const closing = "--xyz--~"

// The limits on a body below are worked out from these sizes.
expect crlf(file).size == 69 and crlf(field).size == 51

const file_and_field = "{file}hello!~{field}ok~{closing}"

test "a body may be as large as its limit, and no larger, even after the form has closed" {
  expect split("{field}hi~{closing}", Limits { max_body_bytes: 64 }) == "<t>hi</>"
  expect split("{field}hi~{closing}", Limits { max_body_bytes: 63 }) == "<t>hi</> body_too_large"
  expect split("a~{field}hi~{closing}b", Limits { max_body_bytes: 68 }) == "<t>hi</>"
  expect split("a~{field}hi~{closing}b", Limits { max_body_bytes: 67 }) == "<t>hi</> body_too_large"
  expect split(closing, Limits { max_body_bytes: 0 }) == " body_too_large"
  expect split("", Limits { max_body_bytes: 0 }) == " incomplete"
}

test "the byte after the body's limit isn't read" {
  expect split("{field}hi~--xyq", Limits { max_body_bytes: 59 }) == "<t>hi body_too_large"
  expect split("--xyzq~", Limits { max_body_bytes: 5 }) == " body_too_large"
  expect split("--xyzq~", Limits { max_body_bytes: 6 }) == " damaged_first_boundary"
}

test "a part that's encoded is refused for that, even if it's one too many" {
  encoded = head("name=f; filename=a~Content-Transfer-Encoding: base64")
  expect split("{field}hello~--xyz~{encoded}b25l~{closing}", Limits { max_parts: 1 })
    == "<t>hello</> encoded_part"
}

test "the first part too many is refused in place of its beginning" {
  expect split(file_and_field, Limits { max_parts: 2 }) == "<f a.txt>hello!</><t>ok</>"
  expect split(file_and_field, Limits { max_parts: 1 }) == "<f a.txt>hello!</> too_many_parts"
  expect split("{field}~{field}~{closing}", Limits { max_parts: 1 }) == "<t></> too_many_parts"
  expect split(field, Limits { max_parts: 0 }) == " too_many_parts"
  expect split(closing, Limits { max_parts: 0 }) == ""
}

test "a part only counts once its headers are whole and good" {
  expect split("{field}ok~--xyz~", Limits { max_parts: 1 }) == "<t>ok</> incomplete"
  expect split("{field}ok~--xyz~junk~~", Limits { max_parts: 1 }) == "<t>ok</> bad_header"
}

test "a skipped part counts, and so do its bytes in the body" {
  expect split(file_and_field, Limits { max_parts: 1 }, skip_at: "<f a.txt>")
    == "<f a.txt> too_many_parts"
  expect split("{file}hello!~{closing}", Limits { max_body_bytes: 86 }, skip_at: "<f a.txt>")
    == "<f a.txt>"
  expect split("{file}hello!~{closing}", Limits { max_body_bytes: 85 }, skip_at: "<f a.txt>")
    == "<f a.txt> body_too_large"
}

const five_per_file = Limits { max_file_bytes: 5 }

test "a part that's too large delivers as much as its limit allows, and never ends" {
  expect split("{file}hello~{file}hello~{closing}", five_per_file)
    == "<f a.txt>hello</><f a.txt>hello</>"
  expect split("{field}hello!~{closing}", five_per_file) == "<t>hello!</>"
  expect split("{file}hello!~{closing}", five_per_file) == "<f a.txt>hello file_too_large"
  expect split(file_and_field, Limits { max_field_bytes: 2 }) == "<f a.txt>hello!</><t>ok</>"
  expect split(file_and_field, Limits { max_field_bytes: 1 })
    == "<f a.txt>hello!</><t>o field_too_large"
}

test "a content limit of zero allows only an empty part" {
  expect split("{file}~{file}{closing}", Limits { max_file_bytes: 0 }) == "<f a.txt></><f a.txt></>"
  expect split("{file}~{closing}", Limits { max_file_bytes: 0 }) == "<f a.txt></>"
  expect split("{file}x~{closing}", Limits { max_file_bytes: 0 }) == "<f a.txt> file_too_large"
}

test "bytes that might be a boundary count only once they prove to be content" {
  expect split("{file}abc~--xyq~{closing}", five_per_file) == "<f a.txt>abc~ file_too_large"
  expect split("{file}abc~-~{closing}", five_per_file) == "<f a.txt>abc~ file_too_large"
  expect split("{file}abc~~{closing}", five_per_file) == "<f a.txt>abc~</>"
  expect split("{file}hello~--xy", five_per_file) == "<f a.txt>hello incomplete"
}

test "a part that's too large is refused by the push that makes it certain" {
  body = crlf(each("{file}hello!", "{file}abc~--xyq", "{file}abc~-\r", "{file}hello\r\r"))
  var splitter = new_splitter(five_per_file)
  for chunk in body[..body.size - 1].chunks(each(1, 1000)) {
    _ = splitter.push(chunk, _ => :proceed)
  }

  expect splitter.push(body.last_items(1), _ => :proceed) fails :file_too_large
}

test "a pause at the last allowed bytes is reported, and the refusal waits for the rest" {
  (first, second) =
    each((file, "hello!~{field}ok~{closing}"), ("{file}abc~-", "~{field}ok~{closing}"))
  var splitter = new_splitter(five_per_file)
  _ = splitter.push(crlf(first), _ => :proceed)
  chunk = crlf(second)
  progress = splitter.push(chunk, _ => :pause)
  expect progress.is_paused
  expect splitter.push([], _ => panic("an event came")).used == 0
  expect splitter.push(chunk[progress.used..], _ => panic("an event came")) fails :file_too_large
}

test "a skip at the last allowed bytes, or in their pause, drops just that part" {
  expect split(file_and_field, five_per_file, skip_at: "<f a.txt>hello") == "<f a.txt>hello<t>ok</>"
  body = each("{file}abc~--xyq~{field}ok~{closing}", "{file}abc~-~{field}ok~{closing}")
  expect split(body, five_per_file, skip_at: "<f a.txt>abc~") == "<f a.txt>abc~<t>ok</>"
}

test "the parts after a skipped one still have their limits" {
  shown = split("{file}hello!~{file}goodbye~{closing}", five_per_file, skip_at: "<f a.txt>hello")
  expect shown == "<f a.txt>hello<f a.txt>goodb file_too_large"
}

test "a part is only too large if the bytes within the body's limit show it" {
  (max_body_bytes, shown) = each(
    (72, "<f a.txt>hel body_too_large"),
    (74, "<f a.txt>hello body_too_large"),
    (75, "<f a.txt>hello file_too_large"),
  )

  expect split("{file}hello!~{closing}", Limits { ..five_per_file, max_body_bytes }) == shown
}

fn limit_for(name: [u8], max_bytes: Int) -> NamedLimit { NamedLimit { name, max_bytes } }

test "a name's limit replaces a smaller one, for each part that has the name" {
  named = [limit_for("f", 5)]
  limits = Limits { max_file_bytes: 2, max_field_bytes: 1, named }
  expect split("{file}hello~{file}hello~{field}x~{closing}", limits)
    == "<f a.txt>hello</><f a.txt>hello</><t>x</>"
  expect split("{file}hello~{field}xy~{closing}", limits) == "<f a.txt>hello</><t>x field_too_large"
}

test "a name's limit replaces a larger one, and the problem says what the part is" {
  named = [limit_for("t", 2), limit_for("f", 2)]
  limits = Limits { max_file_bytes: 9, max_field_bytes: 9, named }
  expect split("{field}abc~{closing}", limits) == "<t>ab field_too_large"
  expect split("{file}abc~{closing}", limits) == "<f a.txt>ab file_too_large"
}

test "a name has to be exactly what the callback is given" {
  named = [limit_for("T", 0), limit_for("t ", 0), limit_for("", 1), limit_for(`a"b`, 2)]
  expect split("{field}abc~{closing}", Limits { named }) == "<t>abc</>"
  expect split("--xyz~{head(`name=""`)}abc~{closing}", Limits { named }) == "<>a field_too_large"
  expect split("--xyz~{head(`name="a\"b"`)}abc~{closing}", Limits { named })
    == `<a"b>ab field_too_large`
}

test "a name that's listed twice is refused at once" {
  named = [limit_for("f", 1), limit_for("t", 1), limit_for("f", each(1, 2))]
  expect new_splitter(Limits { named }) fails :bad_limit
}

test "every limit may be as large as an Int" {
  most = Int.max_value()
  named = [limit_for(each("f", "other"), most)]
  limits = Limits {
    max_body_bytes: most,
    max_parts: most,
    max_file_bytes: most,
    max_field_bytes: most,
    named,
    max_file_name_bytes: most,
  }

  expect split(file_and_field, limits) == "<f a.txt>hello!</><t>ok</>"
}

test "a negative limit is refused at once" {
  bad = each(-1, Int.min_value())
  expect new_splitter(Limits { max_body_bytes: bad }) fails :bad_limit
  expect new_splitter(Limits { max_parts: bad }) fails :bad_limit
  expect new_splitter(Limits { max_file_bytes: bad }) fails :bad_limit
  expect new_splitter(Limits { max_field_bytes: bad }) fails :bad_limit
  expect new_splitter(Limits { named: [limit_for("f", bad)] }) fails :bad_limit
  expect new_splitter(Limits { max_file_name_bytes: bad }) fails :bad_limit
}

test "a bad Content-Type doesn't hide a bad limit" {
  expect Splitter.with_limits("text/plain", 100, Limits { max_body_bytes: -1 }) fails :bad_limit
  expect Splitter.with_limits("text/plain", 100, Limits { max_body_bytes: 0 }) fails :not_form_data
}

test "a boundary string that's too long doesn't hide a bad limit" {
  header = "multipart/form-data; boundary={"x".repeat(257)}"
  expect Splitter.with_limits(header, 100, Limits { max_parts: -1 }) fails :bad_limit
  expect Splitter.with_limits(header, 100, Limits { max_parts: 0 }) fails :bad_content_type
}

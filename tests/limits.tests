// Examples of each limit that may refuse a form. tests/model.tests has generated ones.

import ../limits { Limits, NamedLimit }
import ../upload { Event, Reply, Splitter, default_max_header_bytes }

const content_type = "multipart/form-data; boundary=xyz"

// `F` begins a file, `T` begins a field, `Z` closes the form, and `~` is a line break.
fn write(body: Str) -> List<u8> {
  body
    .replace("F ", `--xyz~Content-Disposition: form-data; name="f"; filename="a.txt"~~`)
    .replace("T ", `--xyz~Content-Disposition: form-data; name="t"~~`)
    .replace("Z", "--xyz--~")
    .replace("~", "\r\n")
    .into_bytes()
}

expect write("F ").size == 69 and write("T ").size == 51

fn new_splitter(limits: Limits) -> Splitter {
  Splitter.with_limits(content_type, default_max_header_bytes, limits)
}

fn record(edit shown: Text, event: Event) {
  match event {
    :part_begin(part) => shown.add("<{part.name.utf8_lossy()}>")
    :content(bytes) => {
      expect not bytes.is_empty()
      shown.add(bytes.utf8_lossy())
    }
    :part_end => shown.add("</>")
  }
}

// Shows a body's events, and then its problem if it has one. The server answers with `reply`, and
// skips once it has been shown `skip_at`. If it pauses, it skips in that pause.
fn show(body: [u8], limits: Limits, chunk_size: Size, reply: Reply, skip_at: Str?) -> Text {
  var splitter = new_splitter(limits), shown = "", rest = body
  while not rest.is_empty() {
    chunk = rest.first_items(chunk_size)
    progress = splitter.push(chunk, event => {
      record(edit shown, event)
      if skip_at == shown and reply is :proceed { :skip } else { reply }
    }) catch problem {
      // It's too late to skip.
      splitter.skip_part()
      expect splitter.push(rest, _ => panic("an event came after a refusal")) fails problem
      expect splitter.finish() fails problem
      break
    }

    rest = rest[progress.used..]
    if progress.is_paused and skip_at == shown { splitter.skip_part() }
  }

  splitter.finish() catch problem { shown.add(" {problem.name}") }
  shown.replace("\r\n", "~")
}

// The answer has to be the same in chunks of any size, and with a pause at each event.
fn split(text: Str, limits: Limits, skip_at: Str? = none) -> Text {
  body = write(text)
  whole = show(body, limits, body.size, :proceed, skip_at)
  for chunk_size in 1..=body.size {
    expect show(body, limits, chunk_size, :proceed, skip_at) == whole
    expect show(body, limits, chunk_size, :pause, skip_at) == whole
  }

  whole
}

const file_and_field = "F hello!~T ok~Z"

test "a body may be as large as its limit, and no larger, even after the form has closed" {
  expect split("T hi~Z", Limits { max_body_bytes: 64 }) == "<t>hi</>"
  expect split("T hi~Z", Limits { max_body_bytes: 63 }) == "<t>hi</> body_too_large"
  expect split("a~T hi~Zb", Limits { max_body_bytes: 68 }) == "<t>hi</>"
  expect split("a~T hi~Zb", Limits { max_body_bytes: 67 }) == "<t>hi</> body_too_large"
  expect split("Z", Limits { max_body_bytes: 0 }) == " body_too_large"
  expect split("", Limits { max_body_bytes: 0 }) == " incomplete"
}

test "the byte after the body's limit isn't read" {
  expect split("T hi~--xyq", Limits { max_body_bytes: 59 }) == "<t>hi body_too_large"
  expect split("--xyzq~", Limits { max_body_bytes: 5 }) == " body_too_large"
  expect split("--xyzq~", Limits { max_body_bytes: 6 }) == " damaged_first_boundary"
}

test "a part that's encoded is refused for that, even if it's one too many" {
  head = "Content-Disposition: form-data; name=f; filename=a~Content-Transfer-Encoding: base64"
  expect split("T hello~--xyz~{head}~~b25l~Z", Limits { max_parts: 1 })
    == "<t>hello</> encoded_part"
}

test "the first part too many is refused in place of its beginning" {
  expect split(file_and_field, Limits { max_parts: 2 }) == "<f>hello!</><t>ok</>"
  expect split(file_and_field, Limits { max_parts: 1 }) == "<f>hello!</> too_many_parts"
  expect split("T ~T ~Z", Limits { max_parts: 1 }) == "<t></> too_many_parts"
  expect split("T ", Limits { max_parts: 0 }) == " too_many_parts"
  expect split("Z", Limits { max_parts: 0 }) == ""
}

test "a part only counts once its headers are whole and good" {
  expect split("T ok~--xyz~", Limits { max_parts: 1 }) == "<t>ok</> incomplete"
  expect split("T ok~--xyz~junk~~", Limits { max_parts: 1 }) == "<t>ok</> bad_header"
}

test "a skipped part counts, and so do its bytes in the body" {
  expect split(file_and_field, Limits { max_parts: 1 }, skip_at: "<f>") == "<f> too_many_parts"
  expect split("F hello!~Z", Limits { max_body_bytes: 86 }, skip_at: "<f>") == "<f>"
  expect split("F hello!~Z", Limits { max_body_bytes: 85 }, skip_at: "<f>") == "<f> body_too_large"
}

const five_per_file = Limits { max_file_bytes: 5 }

test "a part that's too large delivers as much as its limit allows, and never ends" {
  expect split("F hello~F hello~Z", five_per_file) == "<f>hello</><f>hello</>"
  expect split("T hello!~Z", five_per_file) == "<t>hello!</>"
  expect split("F hello!~Z", five_per_file) == "<f>hello file_too_large"
  expect split(file_and_field, Limits { max_field_bytes: 2 }) == "<f>hello!</><t>ok</>"
  expect split(file_and_field, Limits { max_field_bytes: 1 }) == "<f>hello!</><t>o field_too_large"
}

test "a content limit of zero allows only an empty part" {
  expect split("F ~F Z", Limits { max_file_bytes: 0 }) == "<f></><f></>"
  expect split("F ~Z", Limits { max_file_bytes: 0 }) == "<f></>"
  expect split("F x~Z", Limits { max_file_bytes: 0 }) == "<f> file_too_large"
}

test "bytes that might be a boundary count only once they prove to be content" {
  expect split("F abc~--xyq~Z", five_per_file) == "<f>abc~ file_too_large"
  expect split("F abc~-~Z", five_per_file) == "<f>abc~ file_too_large"
  expect split("F abc~~Z", five_per_file) == "<f>abc~</>"
  expect split("F hello~--xy", five_per_file) == "<f>hello incomplete"
}

test "a part that's too large is refused by the push that makes it certain" {
  body = write(each("F hello!", "F abc~--xyq", "F abc~-\r", "F hello\r\r"))
  var splitter = new_splitter(five_per_file)
  for chunk in body[..body.size - 1].chunks(each(1, 1000)) {
    _ = splitter.push(chunk, _ => :proceed)
  }

  expect splitter.push(body.last_items(1), _ => :proceed) fails :file_too_large
}

test "a pause at the last allowed bytes is reported, and the refusal waits for the rest" {
  (first, second) = each(("F ", "hello!~T ok~Z"), ("F abc~-", "~T ok~Z"))
  var splitter = new_splitter(five_per_file)
  _ = splitter.push(write(first), _ => :proceed)
  chunk = write(second)
  progress = splitter.push(chunk, _ => :pause)
  expect progress.is_paused
  expect splitter.push([], _ => panic("an event came")).used == 0
  expect splitter.push(chunk[progress.used..], _ => panic("an event came")) fails :file_too_large
}

test "a skip at the last allowed bytes, or in their pause, drops just that part" {
  expect split(file_and_field, five_per_file, skip_at: "<f>hello") == "<f>hello<t>ok</>"
  body = each("F abc~--xyq~T ok~Z", "F abc~-~T ok~Z")
  expect split(body, five_per_file, skip_at: "<f>abc\r\n") == "<f>abc~<t>ok</>"
}

test "the parts after a skipped one still have their limits" {
  shown = split("F hello!~F goodbye~Z", five_per_file, skip_at: "<f>hello")
  expect shown == "<f>hello<f>goodb file_too_large"
}

test "a part is only too large if the bytes within the body's limit show it" {
  (max_body_bytes, shown) = each(
    (72, "<f>hel body_too_large"),
    (74, "<f>hello body_too_large"),
    (75, "<f>hello file_too_large"),
  )

  expect split("F hello!~Z", Limits { ..five_per_file, max_body_bytes }) == shown
}

fn limit_for(name: [u8], max_bytes: Int) -> NamedLimit { NamedLimit { name, max_bytes } }

test "a name's limit replaces a smaller one, for each part that has the name" {
  named = [limit_for("f", 5)]
  limits = Limits { max_file_bytes: 2, max_field_bytes: 1, named }
  expect split("F hello~F hello~T x~Z", limits) == "<f>hello</><f>hello</><t>x</>"
  expect split("F hello~T xy~Z", limits) == "<f>hello</><t>x field_too_large"
}

test "a name's limit replaces a larger one, and the problem says what the part is" {
  named = [limit_for("t", 2), limit_for("f", 2)]
  limits = Limits { max_file_bytes: 9, max_field_bytes: 9, named }
  expect split("T abc~Z", limits) == "<t>ab field_too_large"
  expect split("F abc~Z", limits) == "<f>ab file_too_large"
}

test "a name has to be exactly what the callback is given" {
  named = [limit_for("T", 0), limit_for("t ", 0), limit_for("", 1), limit_for(`a"b`, 2)]
  head = "--xyz~Content-Disposition: form-data; name="
  expect split("T abc~Z", Limits { named }) == "<t>abc</>"
  expect split(head + `""~~abc~Z`, Limits { named }) == "<>a field_too_large"
  expect split(head + `"a\"b"~~abc~Z`, Limits { named }) == `<a"b>ab field_too_large`
}

test "a name that's listed twice is refused at once" {
  named = [limit_for("f", 1), limit_for("t", 1), limit_for("f", each(1, 2))]
  expect new_splitter(Limits { named }) fails :bad_limit
}

test "every limit may be as large as an Int" {
  most = Int.max_value()
  named = [limit_for(each("f", "other"), most)]
  limits = Limits {
    max_body_bytes: most,
    max_parts: most,
    max_file_bytes: most,
    max_field_bytes: most,
    named,
    max_file_name_bytes: most,
  }

  expect split(file_and_field, limits) == "<f>hello!</><t>ok</>"
}

test "a negative limit is refused at once" {
  bad = each(-1, Int.min_value())
  expect new_splitter(Limits { max_body_bytes: bad }) fails :bad_limit
  expect new_splitter(Limits { max_parts: bad }) fails :bad_limit
  expect new_splitter(Limits { max_file_bytes: bad }) fails :bad_limit
  expect new_splitter(Limits { max_field_bytes: bad }) fails :bad_limit
  expect new_splitter(Limits { named: [limit_for("f", bad)] }) fails :bad_limit
  expect new_splitter(Limits { max_file_name_bytes: bad }) fails :bad_limit
}

test "a bad Content-Type doesn't hide a bad limit" {
  expect Splitter.with_limits("text/plain", 100, Limits { max_body_bytes: -1 }) fails :bad_limit
  expect Splitter.with_limits("text/plain", 100, Limits { max_body_bytes: 0 }) fails :not_form_data
}

test "a boundary string that's too long doesn't hide a bad limit" {
  header = "multipart/form-data; boundary={"x".repeat(257)}"
  expect Splitter.with_limits(header, 100, Limits { max_parts: -1 }) fails :bad_limit
  expect Splitter.with_limits(header, 100, Limits { max_parts: 0 }) fails :bad_content_type
}

test "the boundary is read from a Content-Type" {
  expect read_boundary("multipart/form-data; boundary=----=_Part_0") == "----=_Part_0".bytes
  expect read_boundary(`Multipart/Form-Data ;charset=utf-8; BOUNDARY="a; B"`) == "a; B".bytes
}

test "a boundary reads back the same, unless it's too long or has a CR or LF" (piece: List<u8>) {
  boundary = concat([each("", " "), piece, each("", " ", "b".repeat(250), "b".repeat(5000))])
  escaped = boundary.replace(`\`, `\\`).replace(`"`, `\"`)
  header = concat([`multipart/form-data; boundary="`, escaped, `"`])
  if boundary.size is not 1..=256 or boundary.has('\r') or boundary.has('\n') {
    expect read_boundary(header) fails :bad_content_type
  } else {
    expect read_boundary(header) == boundary
  }
}

test "a boundary's size is counted in bytes, without its quotes and escapes" {
  (written, meant) = each((`\"\\`, `"\`), ("é", "é"))
  start = `multipart/form-data; boundary="` + written.repeat(128)
  expect read_boundary(start + `" `) == meant.repeat(128).bytes
  expect read_boundary(start + `x"`) fails :bad_content_type
}

test "another media type is refused" {
  media_type = each("", "text/plain", "multipart/mixed", "multipart/form-data2")
  expect read_boundary("{media_type}; boundary=b") fails :not_form_data
}

test "a Content-Type without exactly one usable boundary is refused" {
  rest = each(
    "",
    "; boundary=",
    `; boundary="b`,
    "; boundary=a; boundary=b",
    "; boundary=a\rb",
    "; boundary=a\nb",
  )

  expect read_boundary("multipart/form-data{rest}") fails :bad_content_type
}

const disposition = "Content-Disposition: form-data"

test "a field has a name and no file" {
  expect read_part("{disposition}; name=\"title\"")
    == Part { name: "title".bytes, is_file: false, file_name: none, content_type: none }
}

test "a file's headers are read in any order and case, and others are passed over" {
  lines = [
    "content-type:image/png ",
    "Content-Length: 3",
    "CONTENT-DISPOSITION: Form-Data;",
    "\tfilename=\"../a.png\";",
    " Name=photo",
  ]

  expect read_part(lines.join("\r\n")) == Part {
    name: "photo".bytes,
    is_file: true,
    file_name: "a.png",
    content_type: "image/png".bytes,
  }
}

test "a field's name is kept as it was sent" {
  name: List<u8> = ['.', '/', 0xe9, '%', '2', '2']
  expect read_part(concat([disposition, `; name="`, name, `"`])).name == name
}

fn name_of_file(rest: Str) -> Text? {
  part = read_part("{disposition}; name=f; {rest}")
  expect part.is_file
  part.file_name
}

test name_of_file {
  `filename=""`                                 => none
  `filename=".."`                               => none
  `filename="C:\Users\ann\a.txt"`               => "a.txt"
  `filename="\\server\share\a.txt"`             => "a.txt"
  `filename="folder\"`                          => none
  `filename="..%2Fa%22.txt"`                    => "..%2Fa%22.txt"
  `filename=cafe; filename*=UTF-8''caf%C3%A9`   => "café"
  `filename*=utf-8''c++%20a.txt`                => "c++ a.txt"
  `filename*=utf-8'en'..%2F..%5Ca%00.txt`       => "a_.txt"
  `filename*=iso-8859-1''caf%E9; filename=cafe` => "cafe"
  `filename*=utf-8''%zz`                        => none
  `filename*0=a; filename*1=b`                  => none
}

test "a malformed or repeated header is refused" {
  line = each(
    "no colon",
    ": empty",
    "Name : value",
    "A: 1\nB: 2",
    "A: 1\r2",
    "A: \u{0}",
    "--a:b",
    "{disposition}; name=b",
    "Content-Type: a\r\nContent-Type: b",
  )

  expect read_part("{disposition}; name=a\r\n{line}") fails :bad_header
}

test "a part that doesn't have exactly one name is refused" {
  lines = each(
    "",
    "Content-Type: text/plain",
    "Content-Disposition: attachment; name=a",
    disposition,
    "{disposition}; filename=a",
    "{disposition}; name=\"a",
    "{disposition}; name=a; name=b",
    "{disposition}; name=a; filename=b; filename=c",
    "{disposition}; name=a; filename*=utf-8''b; FILENAME*=utf-8''c",
  )

  expect read_part(lines) fails :bad_disposition
}

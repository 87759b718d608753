test "the boundary is read from a Content-Type" {
  expect read_boundary("multipart/form-data; boundary=----=_Part_0") == "----=_Part_0".bytes
  expect read_boundary(`Multipart/Form-Data ;charset=utf-8; BOUNDARY="a; B"`) == "a; B".bytes
}

test "another media type is refused" {
  media_type = each("", "text/plain", "multipart/mixed", "multipart/form-data2")
  expect read_boundary("{media_type}; boundary=b") fails :not_form_data
}

test "a Content-Type without exactly one usable boundary is refused" {
  rest = each("", "; boundary=", `; boundary="b`, "; boundary=a; boundary=b", "; boundary=a\rb")
  expect read_boundary("multipart/form-data{rest}") fails :bad_content_type
}

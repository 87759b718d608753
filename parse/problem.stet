// Why an upload was refused. C knows a problem by its position, so add new ones at the end.
pub table Problem        | message: Str {
  not_form_data          | "the request's Content-Type isn't multipart/form-data"
  bad_content_type       | "the request's Content-Type is malformed, or has no usable boundary"
  bad_header             | "a part has a malformed or repeated header"
  bad_disposition        | "a part needs a well-formed Content-Disposition of form-data, with a name"
  headers_too_large      | "a part's headers are larger than max_header_bytes"
  bad_boundary_line      | "a boundary has other text after it on its line"
  incomplete             | "the body ended before its closing boundary"
  damaged_first_boundary | "the first boundary is damaged, or is quoted in the text before it"
  body_too_large         | "the body is too large"
  too_many_parts         | "the form has too many parts"
  file_too_large         | "a file is too large"
  field_too_large        | "a field is too large"
  bad_limit              | "a limit is negative, or a name is listed twice"
  encoded_part           | "the form has an encoded part, in base64 or quoted-printable"
}

// Reads what the splitter needs from headers.

must not panic

import ./file_name
import ./parameters { Parameter, blank }
import ./problem { Problem }

// What a part's headers say about it.
pub data Part {
  // The field's name, as the client sent it. It may be empty, and needn't be UTF-8.
  name: List<u8>,
  // Whether the client sent a file name, even an empty one.
  is_file: Bool,
  // A cleaned name for a file, which never includes a directory. A file has none if nothing usable
  // was left after cleaning or shortening, or if the user didn't choose one.
  file_name: Text?,
  // The value of the part's Content-Type header, as the client sent it.
  content_type: List<u8>?,
}

// A splitter keeps about ten times its boundary's size. The standard allows 70.
const max_boundary_bytes = 256

// Returns the boundary string from the value of a request's Content-Type header.
pub fn read_boundary(content_type: [u8]) -> List<u8> {
  claim if succeeds { not result.has('\r') and result.size <= max_boundary_bytes }
  claim never panics
  claim terminates

  if not parameters.has_kind(content_type, "multipart/form-data") { fail Problem.not_form_data }
  all = parameters.parse(content_type, ["boundary"]) else fail Problem.bad_content_type
  boundary = parameters.find(all, "boundary") else fail Problem.bad_content_type
  if boundary.size > max_boundary_bytes { fail Problem.bad_content_type }

  // A boundary has to fit on one line, or two of them could overlap.
  if boundary.is_empty() or boundary.has('\r') or boundary.has('\n') {
    fail Problem.bad_content_type
  }

  copy boundary
}

// Reads a part's header lines, which are separated by CR LF.
pub fn read_part(lines: [u8]) -> Part {
  claim if succeeds and result.file_name is some(name) { file_name.is_bare(name) }
  claim if fails problem { problem is :bad_header | :bad_disposition | :encoded_part }
  claim never panics
  claim terminates

  // A line that begins with a blank continues the one above.
  unfolded = lines.replace("\r\n ", " ").replace("\r\n\t", "\t")
  var disposition: [u8]? = none, content_type: List<u8>? = none, is_encoded = false
  for line in unfolded.split_bytes("\r\n") {
    if line.is_empty() { continue }
    (name, value) = read_line(line) else fail Problem.bad_header
    if name.equals_no_case_ascii("content-disposition") {
      if disposition is not none { fail Problem.bad_header }
      disposition = value
    } else if name.equals_no_case_ascii("content-type") {
      if content_type is not none { fail Problem.bad_header }
      content_type = copy value
    } else if name.equals_no_case_ascii("content-transfer-encoding") and changes_content(value) {
      is_encoded = true
    }
  }

  header = disposition else fail Problem.bad_disposition
  if not parameters.has_kind(header, "form-data") { fail Problem.bad_disposition }
  all = parameters.parse(header, ["name", "filename", "filename*"])
    else fail Problem.bad_disposition

  field_name = parameters.find(all, "name") else fail Problem.bad_disposition

  // Nothing is decoded, so the server would take the encoded text for the content. This comes last,
  // since any other problem wins over it.
  if is_encoded { fail Problem.encoded_part }

  Part {
    name: copy field_name,
    is_file: all.any(each => each.name.cut('*').0.equals_no_case_ascii("filename")),
    file_name: read_file_name(all),
    content_type,
  }
}

fn changes_content(encoding: [u8]) -> Bool {
  encoding.equals_no_case_ascii("base64") or encoding.equals_no_case_ascii("quoted-printable")
}

// Other programs would end a line at a lone CR or LF, and C would end a name at a zero byte.
const not_in_header = ascii_set("\r\n\u{0}")

// Returns a header's name and its value.
fn read_line(line: [u8]) -> ([u8], [u8])? {
  (name, value) = line.cut(':')
  if not parameters.is_token(name) or line.find_in(not_in_header) is not none { return none }

  // This could be a boundary that has a colon in it, and skipping it would merge two parts.
  if name.starts_with("--") { return none }
  (name, (try value).trim_chars(blank))
}

fn read_file_name(all: [Parameter]) -> Text? {
  if parameters.find(all, "filename*") is some(encoded) and decode_extended(encoded) is some(path) {
    return file_name.clean(path)
  }

  file_name.clean(try parameters.find(all, "filename"))
}

// Decodes a value such as `UTF-8'en'caf%C3%A9` (RFC 8187). Returns none for any other charset.
fn decode_extended(value: [u8]) -> List<u8>? {
  (charset, rest) = value.cut('\'')
  if not charset.equals_no_case_ascii("utf-8") { return none }
  (_language, encoded) = (try rest).cut('\'')
  (try encoded).percent_decode()
}

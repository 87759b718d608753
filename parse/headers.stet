// Reads what the splitter needs from headers.

must not panic

import ./parameters
import ./problem { Problem }

// Returns the boundary string from the value of a request's Content-Type header.
pub fn read_boundary(content_type: [u8]) -> List<u8> {
  if not parameters.has_kind(content_type, "multipart/form-data") { fail Problem.not_form_data }
  all = parameters.parse(content_type, ["boundary"]) else fail Problem.bad_content_type
  boundary = parameters.find(all, "boundary") else fail Problem.bad_content_type

  // A boundary has to fit on one line, or two of them could overlap.
  if boundary.is_empty() or boundary.has('\r') or boundary.has('\n') {
    fail Problem.bad_content_type
  }

  copy boundary
}

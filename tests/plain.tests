// The plain version: a slow and obvious reader, which model.tests compares with the splitter.
//
// The two share only `read_part`. Keep it that way, or one slip would change both.

import ../limits { Limits }
import ../parse/headers { Part }
import ../upload { default_max_header_bytes }

pub data ModelPart {
  head: Part,
  content: List<u8> = [],
  has_ended: Bool = false,
  is_skipped: Bool = false,
}

// `ending` is "complete", or the name of a problem.
pub data Outcome { parts: List<ModelPart>, ending: Text }

// Reads a whole body at once, a line at a time. `limit` is on the size of a part's headers.
pub fn plain_split(body: [u8], boundary: Str, limit: Size = default_max_header_bytes) -> Outcome {
  var parts = List<ModelPart>(), head: List<u8>? = none, content = List<[u8]>()
  lines = body.split_bytes("\r\n").list()
  for index, line in lines {
    has_line_break = index + 1 < lines.size
    if edit head is some(so_far) {
      so_far.extend(concat([line, if has_line_break { "\r\n" } else { "" }]))
      if so_far.size > limit { return Outcome { parts, ending: "headers_too_large" } }
      if line.is_empty() and has_line_break {
        part = headers.read_part(so_far) catch e { return Outcome { parts, ending: e.name } }
        parts.push(ModelPart { head: part })
        head = none
      }

      continue
    }

    kind = kind_of(line, has_line_break, boundary)
    if parts.is_empty() and kind is :content and line.contains("--{boundary}") {
      return Outcome { parts, ending: "damaged_first_boundary" }
    }

    if edit parts.last() is some(part) {
      // The end of the body isn't content if it might be the start of a boundary.
      if kind is :content and has_line_break {
        content.push(line)
      } else if kind is :content and not "--{boundary}".bytes.starts_with(line) {
        content.push(line.strip_suffix("\r") else line)
      }

      part.content = content.join("\r\n")
      part.has_ended = kind is :boundary | :closing | :bad_closing
    }

    match kind {
      :content | :unsettled => {}
      :boundary => (head, content) = ([], [])
      :closing => return Outcome { parts, ending: "complete" }
      :bad_boundary | :bad_closing => return Outcome { parts, ending: "bad_boundary_line" }
    }
  }

  Outcome { parts, ending: "incomplete" }
}

// A line is `unsettled` if the body ends while it could still be a good boundary.
type Line = content | unsettled | boundary | closing | bad_boundary | bad_closing

fn kind_of(line: [u8], has_line_break: Bool, boundary: Str) -> Line {
  rest = line.strip_prefix("--{boundary}") else return :content
  if rest.strip_prefix("--") is some(after) {
    ends_there = after.trim_start_chars(blank) is [] | ['\r' | '\n', ..]
    return if ends_there { :closing } else { :bad_closing }
  }

  if rest is ['\r' | '-'] and not has_line_break { return :unsettled }
  if rest is not [] | [' ' | '\t', ..] { return :content }
  match rest.trim_start_chars(blank) {
    [] if has_line_break => :boundary
    [] | ['\r'] if not has_line_break => :unsettled
    else => :bad_boundary
  }
}

const blank = ascii_set(" \t")

// Reads the allowed bytes as if there were no limits, and then looks for the first part that breaks
// one.
pub fn plain_split_within(body: [u8], boundary: Str, limits: Limits, skipped: [Bool]) -> Outcome {
  size = min(body.size, limits.max_body_bytes else body.size)
  unlimited = plain_split(body[..size], boundary)
  var parts = List<ModelPart>()
  for index, part in unlimited.parts {
    if limits.max_parts == index { return Outcome { parts, ending: "too_many_parts" } }

    var head = part.head
    if part.head.file_name is some(name) {
      head.file_name = plain_shorten(name, limits.max_file_name_bytes)
    }

    usual = if head.is_file { limits.max_file_bytes } else { limits.max_field_bytes }
    limit = limits.named.first_where(entry => entry.name == head.name)?.max_bytes else usual
    if skipped.get(index) != true and limit is some(most) and part.content.size > most {
      parts.push(ModelPart { head, content: part.content[..most] })
      return Outcome { parts, ending: "{if head.is_file { "file" } else { "field" }}_too_large" }
    }

    parts.push(ModelPart { ..part, head })
  }

  is_too_large = size < body.size and unlimited.ending is "complete" | "incomplete"
  Outcome { parts, ending: if is_too_large { "body_too_large" } else { unlimited.ending } }
}

// Shortens a file name by dropping a character at a time.
pub fn plain_shorten(name: Str, limit: Int?) -> Text? {
  most = limit else return name
  if name.size <= most { return name }

  var kept: Text = name, extension = ""
  if name.cut_last('.') is (before, some(after)) and not before.is_empty() {
    last = ".{after}"
    if last.size <= 16 and name.first_chars(1).size + last.size <= most {
      (kept, extension) = (before, last)
    }
  }

  while kept.size + extension.size > most { _ = kept.pop() }
  if not extension.is_empty() { return kept + extension }

  while kept.ends_with(".") or kept.ends_with(" ") { _ = kept.pop() }
  if kept.is_empty() { none } else { kept.split('.').list().join("_") }
}

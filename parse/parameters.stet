// Reads a header's value that has the form `kind; name=value; name="quoted value"`.

must not panic

pub data Parameter { name: [u8], value: List<u8> }

pub const blank = ascii_set(" \t")

const token = ascii_set_where(c => c is '!'..='~' and not `()<>@,;:\"/[]?=`.has(c))

// Whether HTTP allows this as the name of a header or a parameter.
pub fn is_token(name: [u8]) -> Bool { not name.is_empty() and name.skip(0, token) == name.size }

// Whether the text before the parameters is `kind`, in either case.
pub fn has_kind(header: [u8], kind: Str) -> Bool {
  header.cut(';').0.trim_chars(blank).equals_no_case_ascii(kind)
}

// Returns the parameters, or none if they're malformed or one of `single` is repeated. Programs
// differ on which of two to use, so a repeat could show one value to a filter and another to us.
pub fn parse(header: [u8], single: [Str]) -> List<Parameter>? {
  from header

  // Go and older versions of curl write a quote as `\"`. Browsers never escape with a backslash, so
  // theirs can come just before the closing quote.
  parameters = try (parse_as(header, :escape) else parse_as(header, :literal))
  for name in single {
    if parameters.count(each => each.name.equals_no_case_ascii(name)) > 1 { return none }
  }

  parameters
}

pub fn find(parameters: [Parameter], name: Str) -> [u8]? {
  from parameters

  parameter = try parameters.first_where(each => each.name.equals_no_case_ascii(name))
  parameter.value[..]
}

// What a backslash before a quote or another backslash means. Any other is always kept, since some
// clients send a Windows path as it is.
type Backslash = escape | literal

fn parse_as(header: [u8], backslash: Backslash) -> List<Parameter>? {
  var parameters = List<Parameter>(), rest = header[header.find_or_end(';')..]
  while not rest.is_empty() {
    rest = (try rest.strip_prefix(";")).trim_start_chars(blank)
    if rest.is_empty() or rest[0] == ';' { continue }

    equals = try rest.find('=')
    name = rest[..equals].trim_end_chars(blank)
    if not is_token(name) { return none }

    rest = rest[equals + 1..].trim_start_chars(blank)
    (value, size) = try if rest.starts_with(`"`) { quoted(rest, backslash) } else { unquoted(rest) }
    parameters.push(Parameter { name, value })
    rest = rest[size..].trim_start_chars(blank)
  }

  parameters
}

// Returns the value that the text begins with, and how many bytes it took up.
fn unquoted(text: [u8]) -> (List<u8>, Size)? {
  size = text.find_or_end(';')

  // A stray quote makes it unclear where the value ends.
  if text[..size].has('"') { return none }
  (copy text[..size].trim_end_chars(blank), size)
}

// The same, for text that begins with a quote.
fn quoted(text: [u8], backslash: Backslash) -> (List<u8>, Size)? {
  var value = List<u8>(), at = 1
  while at < text.size {
    if text[at] == '"' { return (value, at + 1) }
    if backslash is :escape and text[at..] is ['\\', '"' | '\\', ..] { at += 1 }
    value.push(text[at])
    at += 1
  }

  none
}

// Finds the boundaries in a stream of bytes that arrives in pieces.
//
// A *delimiter* is a line break, two dashes and the form's boundary string. It only counts as a
// boundary if an Ending follows it.

must not panic

// What follows a delimiter. `dashes` closes the body, and blanks are padding before a line break.
pub table Ending | text: Str {
  line_break     | "\r\n"
  dashes         | "--"
  space          | " "
  tab            | "\t"
}

const max_ending_size = 2

// True if the bytes are the first part of a boundary, and not all of it.
pub spec fn is_unfinished(delimiter: [u8], bytes: [u8]) -> Bool {
  any ending: Ending {
    bytes.size < delimiter.size + ending.text.size
      and bytes.is_prefix_of(delimiter + ending.text.bytes)
  }
}

// True if the bytes begin with a boundary, or could once more of them have arrived.
pub spec fn may_be_boundary(delimiter: [u8], bytes: [u8]) -> Bool {
  is_unfinished(delimiter, bytes)
    or any ending: Ending { (delimiter + ending.text.bytes).is_prefix_of(bytes) }
}

// A delimiter has only one carriage return, so two of them can't overlap.
pub spec fn is_delimiter(bytes: [u8]) -> Bool {
  bytes.size >= 4
    and bytes[0] == '\r'
    and bytes[1] == '\n'
    and every at in 1..bytes.size { bytes[at] != '\r' }
}

// What comes next in the stream.
pub type Found =
  // This many bytes at the start of the input are content.
  | content(Size)
  // These bytes were held back, and turned out to be content. None of the input was used.
  | released(List<u8>)
  // All of the input was held back, since it might be part of a boundary.
  | held
  // A boundary ends this many bytes into the input.
  | boundary(Ending, Size)

pub type Scanner {
  pub readonly delimiter: List<u8>,
  pub readonly held: List<u8> = [],
  // How many bytes at the start of `held` were supplied by `start_line`, and aren't content.
  pub readonly implied: Size = 0,
}
  claim is_delimiter(@delimiter) and @implied <= @held.size
  // Only bytes that might still be a boundary are held back.
  claim is_unfinished(@delimiter, @held)
  claim every method { @delimiter == old @delimiter }

pub fn Scanner.new(boundary: [u8]) -> Scanner {
  proved require not boundary.has('\r')
  claim result.delimiter == "\r\n--".bytes + boundary

  Scanner { delimiter: concat(["\r\n--", boundary]) }
}

// Lets a boundary begin at the next byte, with no line break of its own. That's allowed at the
// start of a body, and after the blank line that ends a part's headers.
pub fn Scanner.start_line(edit self) {
  claim @held == "\r\n".bytes and @implied == 2

  @held.clear()
  @held.extend("\r\n")
  @implied = 2
}

// Every byte is accounted for, and content is never the start of a boundary.
pub spec fn Scanner.may_find(self, input: [u8], found: Found) -> Bool {
  stream = @held + input
  match found {
    :content(size) => @held.is_empty()
      and 0 < size <= input.size
      and every at in 0..size { not may_be_boundary(@delimiter, input[at..]) }
    :released(bytes) => not @held.is_empty()
      and bytes == @held[@implied..]
      and every at in 0..@held.size { not may_be_boundary(@delimiter, stream[at..]) }
    :held => is_unfinished(@delimiter, stream)
    :boundary(ending, size) =>
      0 < size <= input.size and @held + input[..size] == @delimiter + ending.text.bytes
  }
}

pub fn Scanner.scan(edit self, input: [u8]) -> Found {
  require not input.is_empty()
  claim (old self).may_find(input, result)
  claim if result is :held { @held == old @held + input and @implied == old @implied }
  claim result is :held or (@held.is_empty() and @implied == 0)

  if @held.is_empty() {
    size = content_size(@delimiter, input)
    if size > 0 { return :content(size) }
  }

  held_size = @held.size
  @held.extend(input.first_items(@delimiter.size + max_ending_size - held_size))

  // The client chooses how long a boundary is, so bytes that have matched aren't compared again.
  matched = min(held_size, @delimiter.size)
  found: Found = match classify(@delimiter[matched..], @held[matched..]) {
    :undecided => return :held
    :boundary(ending) => :boundary(ending, @delimiter.size + ending.text.size - held_size)

    // A boundary string has no carriage return, so no other delimiter begins in these bytes.
    :content => :released(copy @held[@implied..held_size])
  }

  @held.clear()
  @implied = 0
  found
}

type Start = boundary(Ending) | undecided | content

// Says what the bytes begin with. Both arguments may leave out a start that they have in common.
fn classify(delimiter: [u8], bytes: [u8]) -> Start {
  claim match result {
    :boundary(ending) => (delimiter + ending.text.bytes).is_prefix_of(bytes)
    :undecided => is_unfinished(delimiter, bytes)
    :content => not may_be_boundary(delimiter, bytes)
  }

  if bytes.size <= delimiter.size {
    return if delimiter.starts_with(bytes) { :undecided } else { :content }
  }

  if not bytes.starts_with(delimiter) { return :content }
  match bytes[delimiter.size..] {
    ['\r', '\n', ..] => :boundary(:line_break)
    ['-', '-', ..] => :boundary(:dashes)
    [' ', ..] => :boundary(:space)
    ['\t', ..] => :boundary(:tab)
    ['\r'] | ['-'] => :undecided
    else => :content
  }
}

// Returns how many bytes come before the first place where a boundary begins, or still might.
fn content_size(delimiter: [u8], input: [u8]) -> Size {
  proved require is_delimiter(delimiter)
  claim result <= input.size and may_be_boundary(delimiter, input[result..])
  claim every at in 0..result { not may_be_boundary(delimiter, input[at..]) }

  // Testing the size first saves a call for each tiny chunk.
  var searched = 0
  while input.size >= delimiter.size and input[searched..].find_bytes(delimiter) is some(offset) {
    invariant every before in 0..searched { not may_be_boundary(delimiter, input[before..]) }

    at = searched + offset
    prove every before in searched..at { not may_be_boundary(delimiter, input[before..]) } by {
      prove not appears_at(input[searched..], delimiter, before - searched)
    }

    if classify(delimiter, input[at..]) is not :content { return at }

    // Delimiters can't overlap.
    searched = at + delimiter.size
  }

  // No whole delimiter is left.
  prove every at in searched..input.size - delimiter.size + 1 {
    not may_be_boundary(delimiter, input[at..])
  } by {
    prove not appears_at(input[searched..], delimiter, at - searched)
  }

  // The input may end partway through a delimiter, which could only begin at its last return.
  tail_start = max(input.size - delimiter.size, 0)
  last_return = tail_start + (input[tail_start..].find_last('\r') else return input.size)
  if delimiter.starts_with(input[last_return..]) { last_return } else { input.size }
}

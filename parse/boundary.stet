// Finds the boundaries in a stream of bytes that arrives in pieces.
//
// A *delimiter* is a line break, two dashes and the form's boundary string. It only counts as a
// boundary if an Ending follows it.

must not panic

// What follows a delimiter. `dashes` closes the body, and blanks are padding before a line break.
pub table Ending | text: Str {
  line_break     | "\r\n"
  dashes         | "--"
  space          | " "
  tab            | "\t"
}

const max_ending_size = 2

// What comes next in the stream.
pub type Found =
  // This many bytes at the start of the input are content.
  | content(Size)
  // These bytes were held back, and turned out to be content. None of the input was used.
  | released(List<u8>)
  // All of the input was held back, since it might be part of a boundary.
  | held
  // A boundary ends this many bytes into the input.
  | boundary(Ending, Size)

pub type Scanner {
  delimiter: List<u8>,
  held: List<u8> = [],
  // How many bytes at the start of `held` were supplied by `start_line`, and aren't content.
  implied: Size = 0,
}

pub fn Scanner.new(boundary: [u8]) -> Scanner {
  Scanner { delimiter: concat(["\r\n--", boundary]) }
}

// Lets a boundary begin at the next byte, with no line break of its own. That's allowed at the
// start of a body, and after the blank line that ends a part's headers.
pub fn Scanner.start_line(edit self) {
  @held.clear()
  @held.extend("\r\n")
  @implied = 2
}

pub fn Scanner.scan(edit self, input: [u8]) -> Found {
  require not input.is_empty()

  if @held.is_empty() {
    size = content_size(@delimiter, input)
    if size > 0 { return :content(size) }
  }

  held_size = @held.size
  @held.extend(input.first_items(@delimiter.size + max_ending_size - held_size))
  found: Found = match classify(@delimiter, @held) {
    :undecided => return :held
    :boundary(ending) => :boundary(ending, @delimiter.size + ending.text.size - held_size)

    // A boundary string has no carriage return, so no other delimiter begins in these bytes.
    :content => :released(copy @held[@implied..held_size])
  }

  @held.clear()
  @implied = 0
  found
}

type Start = boundary(Ending) | undecided | content

// Says what the bytes begin with.
fn classify(delimiter: [u8], bytes: [u8]) -> Start {
  if bytes.size <= delimiter.size {
    return if delimiter.starts_with(bytes) { :undecided } else { :content }
  }

  if not bytes.starts_with(delimiter) { return :content }
  match bytes[delimiter.size..] {
    ['\r', '\n', ..] => :boundary(:line_break)
    ['-', '-', ..] => :boundary(:dashes)
    [' ', ..] => :boundary(:space)
    ['\t', ..] => :boundary(:tab)
    ['\r'] | ['-'] => :undecided
    else => :content
  }
}

// Returns how many bytes come before the first place where a boundary begins, or still might.
fn content_size(delimiter: [u8], input: [u8]) -> Size {
  var searched = 0
  while input[searched..].find_bytes(delimiter) is some(offset) {
    at = searched + offset
    if classify(delimiter, input[at..]) is not :content { return at }
    searched = at + 1
  }

  // The input may end partway through a delimiter, which could only begin at its last return.
  tail_start = max(input.size - delimiter.size, 0)
  last_return = tail_start + (input[tail_start..].find_last('\r') else return input.size)
  if delimiter.starts_with(input[last_return..]) { last_return } else { input.size }
}

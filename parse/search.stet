// Finds a pattern in a stream of bytes that arrives in pieces, as Knuth, Morris and Pratt do.
//
// The client chooses the pattern and the pieces. Searching the end of the stream again for each
// piece would cost the pattern's size each time, so this keeps only how much of it has matched.

must not panic

pub spec fn occurs(pattern: [u8], text: [u8]) -> Bool {
  any at in 0..text.size { appears_at(text, pattern, at) }
}

pub type Search {
  pub readonly pattern: List<u8>,
  // If a match of `last + 1` bytes can't go on, `fallbacks[last]` is the next longest one.
  fallbacks: List<Size>,
  matched: Size = 0,
  // The stream so far.
  pub readonly seen: ProofOnly<List<u8>> = proof_only([]),
}
  claim @matched < @pattern.size == @fallbacks.size and are_fallbacks(@pattern, @fallbacks)
  claim is_longest_match(@pattern, @seen, @matched) and not occurs(@pattern, @seen)
  claim every method { @pattern == old @pattern }

pub fn Search.new(take pattern: List<u8>) -> Search {
  proved require not pattern.is_empty()
  claim result.pattern == pattern and result.seen.is_empty()

  var fallbacks: List<Size> = [0]
  for last in 1..pattern.size {
    invariant fallbacks.size == last and are_fallbacks(pattern, fallbacks)

    text: ProofOnly<List<u8>> = proof_only(pattern[1..last])
    matched = advance(pattern, fallbacks, text, fallbacks[last - 1], pattern[last])
    prove pattern[1..last + 1] == pattern[1..last] + [pattern[last]]
    prove is_longest_match(pattern, pattern[1..last + 1], matched)
    fallbacks.push(matched)
  }

  Search { pattern, fallbacks }
}

// Returns true if these bytes complete the pattern. Otherwise it adds them to the stream.
pub fn Search.finds(edit self, bytes: [u8]) -> Bool {
  claim result == occurs(@pattern, old @seen + bytes)
  claim @seen == if result { old @seen } else { old @seen + bytes }

  var matched = @matched
  for at, byte in bytes {
    invariant matched < @pattern.size and is_longest_match(@pattern, @seen + bytes[..at], matched)
    invariant not occurs(@pattern, @seen + bytes[..at])

    matched = advance(@pattern, @fallbacks, proof_only(@seen + bytes[..at]), matched, byte)
    prove @seen + bytes[..at + 1] == @seen + bytes[..at] + [byte]
    prove is_longest_match(@pattern, @seen + bytes[..at + 1], matched)
    if matched == @pattern.size {
      prove appears_at(@seen + bytes, @pattern, @seen.size + at + 1 - matched)
      return true
    }

    proof ends_here(@pattern, @seen + bytes[..at], byte, matched)
  }

  @matched = matched
  @seen = proof_only(@seen + bytes)
  false
}

// Returns how much of the pattern matches after one more byte. A match grows by at most one for
// each byte, and each pass of the loop shrinks it, so there are no more passes than bytes in all.
fn advance(
  pattern: [u8],
  fallbacks: [Size],
  text: ProofOnly<List<u8>>,
  matched: Size,
  byte: u8,
) -> Size {
  proved require matched < pattern.size and matched <= fallbacks.size
  proved require are_fallbacks(pattern, fallbacks) and is_longest_match(pattern, text, matched)
  claim result <= matched + 1 and is_longest_match(pattern, text + [byte], result)

  var size = matched
  while size > 0 and pattern[size] != byte {
    decreases size
    invariant size <= matched and may_go_on(pattern, text, byte, size)

    proof falls_back(pattern, text, byte, size, fallbacks[size - 1])
    size = fallbacks[size - 1]
  }

  next = if pattern[size] == byte { size + 1 } else { 0 }
  proof goes_on(pattern, text, byte, size, next)
  next
}

// True if the text ends with the first `size` bytes of the pattern.
spec fn is_match(pattern: [u8], text: [u8], size: Int) -> Bool {
  0 <= size <= min(pattern.size, text.size)
    and every at in 0..size { text[text.size - size + at] == pattern[at] }
}

spec fn is_longest_match(pattern: [u8], text: [u8], size: Int) -> Bool {
  is_match(pattern, text, size)
    and every longer in size + 1..pattern.size + 1 { not is_match(pattern, text, longer) }
}

spec fn are_fallbacks(pattern: [u8], fallbacks: [Size]) -> Bool {
  fallbacks.size <= pattern.size and every last in 0..fallbacks.size {
    is_longest_match(pattern, pattern[1..last + 1], fallbacks[last])
  }
}

// True if this is a match, and no longer one can go on with the byte.
spec fn may_go_on(pattern: [u8], text: [u8], byte: u8, size: Int) -> Bool {
  is_match(pattern, text, size) and every longer in size + 1..pattern.size {
    not (is_match(pattern, text, longer) and pattern[longer] == byte)
  }
}

// The shorter matches of a text are those of the bytes that it has matched.
proof fn falls_back(pattern: [u8], text: [u8], byte: u8, size: Int, next: Int) {
  require 0 < size < pattern.size, pattern[size] != byte, may_go_on(pattern, text, byte, size)
  require is_longest_match(pattern, pattern[1..size], next)
  claim may_go_on(pattern, text, byte, next)

  prove every shorter in 0..size {
    is_match(pattern, text, shorter) == is_match(pattern, pattern[1..size], shorter)
  } by {
    is_inside(pattern, text, size, shorter)
  }
}

proof fn is_inside(pattern: [u8], text: [u8], size: Int, shorter: Int) {
  require 0 <= shorter < size, is_match(pattern, text, size)
  claim is_match(pattern, text, shorter) == is_match(pattern, pattern[1..size], shorter)

  prove every at in 0..shorter {
    text[text.size - shorter + at] == pattern[size - shorter + at]
  }
}

proof fn goes_on(pattern: [u8], text: [u8], byte: u8, size: Int, next: Int) {
  require size < pattern.size, may_go_on(pattern, text, byte, size)
  require if pattern[size] == byte { next == size + 1 } else { size == 0 and next == 0 }
  claim is_longest_match(pattern, text + [byte], next)

  prove every longer in 1..pattern.size + 1 {
    is_match(pattern, text + [byte], longer)
      == (is_match(pattern, text, longer - 1) and pattern[longer - 1] == byte)
  }
}

proof fn ends_here(pattern: [u8], text: [u8], byte: u8, size: Int) {
  require not occurs(pattern, text), is_longest_match(pattern, text + [byte], size)
  require size < pattern.size
  claim not occurs(pattern, text + [byte])

  prove not is_match(pattern, text + [byte], pattern.size)
  prove every at in 0..text.size + 1 { not appears_at(text + [byte], pattern, at) } by {
    prove not appears_at(text, pattern, at)
  }
}

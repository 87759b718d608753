// Finds a pattern in a stream of bytes that arrives in pieces, as Knuth, Morris and Pratt do.
//
// The client chooses the pattern and the pieces. Searching the end of the stream again for each
// piece would cost the pattern's size each time, so this keeps only how much of it has matched.

must not panic

pub spec fn occurs(pattern: [u8], text: [u8]) -> Bool {
  any at in 0..text.size { appears_at(text, pattern, at) }
}

pub type Search {
  pub readonly pattern: List<u8>,
  // If a match of `last + 1` bytes can't go on, `fallbacks[last]` is the next longest one.
  fallbacks: List<Size>,
  matched: Size = 0,
  // The stream so far.
  pub readonly seen: ProofOnly<List<u8>> = proof_only([]),
}
  claim @matched < @pattern.size == @fallbacks.size and are_fallbacks(@pattern, @fallbacks)
  claim is_longest_match(@pattern, @seen, @matched) and not occurs(@pattern, @seen)
  claim every method { @pattern == old @pattern }

pub fn Search.new(take pattern: List<u8>) -> Search {
  require not pattern.is_empty()
  claim result.pattern == pattern and result.seen.is_empty()

  var fallbacks: List<Size> = [0]
  for last in 1..pattern.size {
    // A fallback is what this search would have matched if it had begun a byte later.
    text: ProofOnly<List<u8>> = proof_only(pattern[1..last])
    matched = advance(pattern, fallbacks, text, fallbacks[last - 1], pattern[last])
    fallbacks.push(matched)
  }

  Search { pattern, fallbacks }
}

// Returns true if these bytes complete the pattern. Otherwise it adds them to the stream.
pub fn Search.finds(edit self, bytes: [u8]) -> Bool {
  claim result == occurs(@pattern, old @seen + bytes)
  claim @seen == if result { old @seen } else { old @seen + bytes }

  var matched = @matched
  for at, byte in bytes {
    // The count stands for all of the stream so far, which is why none of it has to be kept.
    invariant is_longest_match(@pattern, @seen + bytes[..at], matched)

    matched = advance(@pattern, @fallbacks, proof_only(@seen + bytes[..at]), matched, byte)
    if matched == @pattern.size {
      prove appears_at(@seen + bytes, @pattern, @seen.size + at + 1 - matched)
      return true
    }
  }

  @matched = matched
  @seen = proof_only(@seen + bytes)
  false
}

// Returns how much of the pattern matches after one more byte. A match grows by at most one for
// each byte, and each pass of the loop shrinks it, so there are no more passes than bytes in all.
fn advance(
  pattern: [u8],
  fallbacks: [Size],
  text: ProofOnly<List<u8>>,
  matched: Size,
  byte: u8,
) -> Size {
  proved require matched < pattern.size and matched <= fallbacks.size
  proved require are_fallbacks(pattern, fallbacks) and is_longest_match(pattern, text, matched)
  claim result <= matched + 1 and is_longest_match(pattern, text + [byte], result)

  var size = matched
  while size > 0 and pattern[size] != byte {
    decreases size
    invariant size <= matched and may_go_on(pattern, text, byte, size)

    size = fallbacks[size - 1]
  }

  if pattern[size] == byte { size + 1 } else { 0 }
}

// True if the text ends with the first `size` bytes of the pattern.
spec fn is_match(pattern: [u8], text: [u8], size: Int) -> Bool {
  0 <= size <= min(pattern.size, text.size)
    and every at in 0..size { text[text.size - size + at] == pattern[at] }
}

spec fn is_longest_match(pattern: [u8], text: [u8], size: Int) -> Bool {
  is_match(pattern, text, size)
    and every longer in size + 1..pattern.size + 1 { not is_match(pattern, text, longer) }
}

spec fn are_fallbacks(pattern: [u8], fallbacks: [Size]) -> Bool {
  fallbacks.size <= pattern.size and every last in 0..fallbacks.size {
    is_longest_match(pattern, pattern[1..last + 1], fallbacks[last])
  }
}

// True if this is a match, and no longer one can go on with the byte.
spec fn may_go_on(pattern: [u8], text: [u8], byte: u8, size: Int) -> Bool {
  is_match(pattern, text, size) and every longer in size + 1..pattern.size {
    not (is_match(pattern, text, longer) and pattern[longer] == byte)
  }
}

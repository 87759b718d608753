// Returns the index of the first piece that completes the pattern.
fn found_in(pattern: Str, pieces: [Str]) -> Int? {
  var search = Search.new(copy pattern.bytes)
  for index, piece in pieces {
    if search.finds(piece) { return index }
  }

  none
}

test "a pattern is found in the piece that completes it" {
  expect found_in("--xyz", ["a--xyzb"]) == 0
  expect found_in("--xyz", ["a-", "-x", "", "y", "zb"]) == 4
  expect found_in("--xyz", ["--xy", "-xyz"]) is none
}

test "a pattern may begin inside a match that came to nothing" {
  expect found_in("--xyz", ["--", "-xyz"]) == 1
  expect found_in("--a--a-b", ["--a--a-", "-a-b"]) == 1
  expect found_in("--a--b", ["--a--", "-a--b"]) == 1
}

// Turns the file name that a client sent into one that a server can put after a folder's path.

must not panic

// True for the name of one entry in a folder, on Unix and on Windows. A colon could name a drive,
// as in `C:notes.txt`, and a zero byte would end a C string early.
pub spec fn is_bare(name: Str) -> Bool {
  not name.is_empty()
    and name != "."
    and name != ".."
    and every byte in name.bytes { byte is not '/' | '\\' | ':' | 0 }
}

const dot_or_space = ascii_set(". ")

// Returns the last component of a path, with `_` in place of colons and unprintable characters.
// Returns none if that leaves no name.
pub fn clean(path: [u8]) -> Text? {
  claim if result is some(cleaned) { is_bare(cleaned) }

  var name = ""
  for char in path.utf8_lossy().chars {
    invariant every byte in name.bytes { byte is not '/' | '\\' | ':' | 0 }

    if char is '/' | '\\' {
      name.clear()
    } else if char == ':' or char.is_unsafe_to_print() {
      name.push('_')
    } else {
      name.push_char(char)
    }
  }

  // Windows drops these from the end of a name, so it would read ".. " as "..".
  trimmed = name.trim_end_chars(dot_or_space)
  if trimmed.is_empty() { none } else { trimmed }
}

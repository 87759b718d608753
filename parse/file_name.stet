// Turns the file name that a client sent into one that a server can put after a folder's path.

must not panic

// True for the name of one entry in a folder, on Unix and on Windows. A colon could name a drive,
// as in `C:notes.txt`, and a zero byte would end a C string early.
pub spec fn is_bare(name: Str) -> Bool {
  not name.is_empty()
    and name != "."
    and name != ".."
    and every byte in name.bytes { byte is not '/' | '\\' | ':' | 0 }
}

const dot_or_space = ascii_set(". ")

// Returns the last component of a path, with `_` in place of colons and unprintable characters.
// Returns none if that leaves no name.
pub fn clean(path: [u8]) -> Text? {
  claim if result is some(cleaned) { is_bare(cleaned) }

  var name = ""
  for char in path.utf8_lossy().chars {
    invariant every byte in name.bytes { byte is not '/' | '\\' | ':' | 0 }

    if char is '/' | '\\' {
      name.clear()
    } else if char == ':' or char.is_unsafe_to_print() {
      name.push('_')
    } else {
      name.push_char(char)
    }
  }

  // Windows drops these from the end of a name, so it would read ".. " as "..".
  trimmed = name.trim_end_chars(dot_or_space)
  if trimmed.is_empty() { none } else { trimmed }
}

// This counts the dot.
const max_extension_bytes = 16

// Cuts a cleaned name to at most `max_bytes`, and keeps its extension if there's room. Returns none
// if that leaves no name.
pub fn shorten(take name: Text, max_bytes: Int) -> Text? {
  require max_bytes >= 0

  if name.size <= max_bytes { return name }

  if name.bytes.find_last('.') is some(dot) and name.size - dot <= max_extension_bytes {
    // There's no stem if the dot is the first character, or if that doesn't fit.
    stem = name[..dot].first_bytes(max_bytes - (name.size - dot))
    if not stem.is_empty() { return stem + name[dot..] }
  }

  // The beginning of "..notes" may be a directory.
  start = name.first_bytes(max_bytes)
  if start.trim_end_chars(dot_or_space).is_empty() { none } else { start }
}

// Turns the file name that a client sent into one that a server can put after a folder's path.

must not panic

// True for the name of one entry in a folder, on Unix and on Windows. A colon could name a drive,
// as in `C:notes.txt`, and a zero byte would end a C string early. Windows drops dots and spaces
// from the end, which would leave another name.
pub spec fn is_bare(name: Str) -> Bool {
  name.bytes.last() is not none | some('.' | ' ')
    and every byte in name.bytes { byte is not '/' | '\\' | ':' | 0 }
}

const dot_or_space = ascii_set(". ")

// Returns the last component of a path, with `_` in place of colons and unprintable characters.
// Returns none if that leaves no name.
pub fn clean(path: [u8]) -> Text? {
  claim if result is some(cleaned) { is_bare(cleaned) }

  var name = ""
  for char in path.utf8_lossy().chars {
    invariant every byte in name.bytes { byte is not '/' | '\\' | ':' | 0 }

    if char is '/' | '\\' {
      name.clear()
    } else if char == ':' or char.is_unsafe_to_print() {
      name.push('_')
    } else {
      name.push_char(char)
    }
  }

  // Windows drops these from the end of a name, so it would read ".. " as "..".
  trimmed = name.trim_end_chars(dot_or_space)
  if trimmed.is_empty() { none } else { trimmed }
}

// The longest beginning of a name that has at most `room` bytes, and doesn't split a character.
spec fn longest_start(name: [u8], room: Int) -> [u8] {
  decreases room
  claim result.is_prefix_of(name) and result.size <= max(room, 0)
  claim result.is_empty() or name.is_boundary(result.size)
  claim every size in result.size + 1..=room { not name.is_boundary(size) }

  if room <= 0 { return [] }
  if name.is_boundary(room) { name[..room] } else { longest_start(name, room - 1) }
}

// Whether `given` is what a limit of `max_bytes` should make of a name.
pub spec fn is_shortened(given: Text?, name: [u8], max_bytes: Int) -> Bool {
  opaque

  if name.size <= max_bytes { return given is some(text) and text.bytes == name }

  dot = name.find_last('.') else 0
  stem = longest_start(name, max_bytes - name[dot..].size)
  keeps_extension = dot > 0 and name[dot..].size <= 16 and not stem.is_empty()
  cut = if keeps_extension { stem + name[dot..] } else { longest_start(name, max_bytes) }
  if without_dots(cut).is_empty() { return given is none }
  given is some(text) and text.bytes == if keeps_extension { cut } else { without_dots(cut) }
}

// Drops the dots and spaces at the end of a cut, and has `_` for each dot that's left.
spec fn without_dots(cut: [u8]) -> [u8] {
  last = cut.find_last_where(byte => byte is not '.' | ' ') else return []
  cut[..last + 1].map(byte => if byte == '.' { '_' } else { byte })
}

// The last dot and all that follows, however long that is and wherever it begins. Another program
// may take that for an extension, even where `shorten` wouldn't.
spec fn from_last_dot(name: [u8]) -> [u8]? { name[(try name.find_last('.'))..] }

// This counts the dot.
const max_extension_bytes = 16

// Cuts a cleaned name to at most `max_bytes`. It keeps its extension if there's room, and is
// otherwise left with no dot. Returns none if that leaves no name.
pub fn shorten(take name: Text, max_bytes: Int) -> Text? {
  require max_bytes >= 0
  claim is_shortened(result, name.bytes, max_bytes)
  claim if result is some(given) { given.size <= max_bytes }
  claim if name.size <= max_bytes { result == name }

  // A cut never turns a name into a directory, or one whose end Windows would drop.
  claim if is_bare(name) and result is some(given) { is_bare(given) }

  // Nor does it give a file an extension that it never had.
  claim if result is some(given) and from_last_dot(given.bytes) is some(ending) {
    from_last_dot(name.bytes) == ending
  }

  if name.size <= max_bytes { return name }

  with_extension = cut_before_extension(name, max_bytes)
  cut: Str = with_extension else name.first_bytes(max_bytes)
  prove with_extension is not none or cut.bytes == longest_start(name.bytes, max_bytes)

  trimmed = cut.trim_end_chars(dot_or_space)
  if trimmed.is_empty() { return none }

  // With no extension, a dot that's left would begin a new one, as in "a.php" from "a.php.jpeg".
  with_extension else trimmed.replace(".", "_")
}

// Returns a long name's extension, after as much of the rest as fits. Returns none if the name has
// no extension, or if that doesn't fit with its first character.
fn cut_before_extension(name: Str, max_bytes: Int) -> Text? {
  proved require 0 <= max_bytes < name.size

  // A second call of `find_last` would keep the scanner's from being inlined, and slow each push.
  dot = try name.bytes.find_last_where(byte => byte == '.')
  extension = name[dot..]
  if extension.size > max_extension_bytes { return none }

  // There's no stem if the dot is the first character, or if that doesn't fit.
  stem = name[..dot].first_bytes(max_bytes - extension.size)
  prove stem.bytes == longest_start(name.bytes, max_bytes - extension.size)
  if stem.is_empty() { none } else { stem + extension }
}

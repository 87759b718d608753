test clean {
  "report.pdf"             => "report.pdf"
  "été 2026 (1).tar.gz"    => "été 2026 (1).tar.gz"
  ".profile"               => ".profile"
  "..notes"                => "..notes"
  "/etc/passwd"            => "passwd"
  "../../etc/passwd"       => "passwd"
  `C:\Users\ann\photo.jpg` => "photo.jpg"
  `a/b\c/d\e`              => "e"
  "C:boot.ini"             => "C_boot.ini"
  "a.txt:stream"           => "a.txt_stream"
  "shell.php\u{0}.jpg"     => "shell.php_.jpg"
  "two\r\nlines\u{7f}"     => "two__lines_"
  "photo\u{202e}gpj.exe"   => "photo_gpj.exe"
  "shell.php. ."           => "shell.php"
  ""                       => none
  "."                      => none
  ".."                     => none
  ".. "                    => none
  "a/.."                   => none
  "folder/"                => none
}

test "an overlong encoding of a slash doesn't become one" {
  expect clean(['a', 0xc0, 0xaf, 'b']) == "a\u{fffd}\u{fffd}b"
}

test "a plain name is kept, whatever folder is before it" (folder: List<u8>) {
  expect clean(concat([folder, each("/", `\`), "a.txt"])) == "a.txt"
}

test "any path that ends in a letter gives a name that stays the same if it's cleaned again" (
  path: List<u8>,
) {
  name = try clean(concat([path, "x"]))
  expect name.ends_with("x") and clean(name) == name
}

// This lists the characters itself, so that it would notice a change in `is_unsafe_to_print`.
test "below U+20000, only slashes, colons, controls and marks of direction change a name" {
  for code in 0..0x2_0000 {
    char = Char.of(u32(code)) else continue
    is_control = code is 0..=0x1f | 0x7f..=0x9f | 0x2028 | 0x2029
    is_direction = code is 0x61c | 0x200e | 0x200f | 0x202a..=0x202e | 0x2066..=0x2069
    wanted = if char is '/' | '\\' {
      "b"
    } else if char == ':' or is_control or is_direction {
      "a_b"
    } else {
      "a{char}b"
    }

    expect clean("a{char}b") == wanted
  }
}

// tests/long_names.tests has the examples of shortening, with names that were cleaned first.
test "a cut never leaves only dots and spaces, even of a name that wasn't cleaned" {
  expect shorten(" a.", 2) == none
}

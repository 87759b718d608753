test clean {
  "report.pdf"             => "report.pdf"
  "été 2026 (1).tar.gz"    => "été 2026 (1).tar.gz"
  ".profile"               => ".profile"
  "..notes"                => "..notes"
  "/etc/passwd"            => "passwd"
  "../../etc/passwd"       => "passwd"
  `C:\Users\ann\photo.jpg` => "photo.jpg"
  `a/b\c/d\e`              => "e"
  "C:boot.ini"             => "C_boot.ini"
  "a.txt:stream"           => "a.txt_stream"
  "shell.php\u{0}.jpg"     => "shell.php_.jpg"
  "two\r\nlines\u{7f}"     => "two__lines_"
  "photo\u{202e}gpj.exe"   => "photo_gpj.exe"
  "shell.php. ."           => "shell.php"
  ""                       => none
  "."                      => none
  ".."                     => none
  ".. "                    => none
  "a/.."                   => none
  "folder/"                => none
}

test "an overlong encoding of a slash doesn't become one" {
  expect clean(['a', 0xc0, 0xaf, 'b']) == "a\u{fffd}\u{fffd}b"
}

test "a plain name is kept, whatever folder is before it" (folder: List<u8>) {
  expect clean(concat([folder, each("/", `\`), "a.txt"])) == "a.txt"
}

test "any path that ends in a letter gives a name that stays the same if it's cleaned again" (
  path: List<u8>,
) {
  name = try clean(concat([path, "x"]))
  expect name.ends_with("x") and clean(name) == name
}

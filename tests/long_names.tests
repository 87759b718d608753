// Examples of the limit on a file name. tests/model.tests has generated ones.

import ../limits { Limits, NamedLimit }
import ./transcript { head, split }

// Returns the name that a file is given. It has to stay a file, and arrive whole.
fn name_from(parameter: [u8], max_file_name_bytes: Int?) -> Text? {
  body = concat(["--xyz~Content-Disposition: form-data; name=f; ", parameter, "~~hello~--xyz--~"])
  shown = split(body, Limits { max_file_name_bytes })
  expect shown.starts_with("<f ") and shown.ends_with(">hello</>")
  name = shown.trim_prefix("<f ").trim_suffix(">hello</>")
  if name == "?" { none } else { name }
}

fn given_name(sent: [u8], limit: Int?) -> Text? {
  name_from(concat([`filename="`, sent, `"`]), limit)
}

test given_name {
  "holiday.jpeg", 12           => "holiday.jpeg"
  "holiday.jpeg", 11           => "holida.jpeg"
  "holiday.jpeg", 6            => "h.jpeg"
  "holiday.jpeg", 5            => "holid"
  "holiday.jpeg", 0            => none
  "backup.tar.gz", 8           => "backu.gz"
  "README", 4                  => "READ"
  ".profile", 5                => "_prof"
  ".profile.old", 5            => "..old"
  "notes.abcdefghijklmno", 18  => "no.abcdefghijklmno"
  "notes.abcdefghijklmnop", 18 => "notes_abcdefghijkl"
  "notes.写写写写写", 18       => "no.写写写写写"
  "notes.写写写写写a", 18      => "notes_写写写写"
  "", 5                        => none
}

test "a cut never splits a code point" {
  expect given_name("写真集.txt", 12) == "写真.txt"
  expect given_name("写真集.txt", 7) == "写.txt"
  expect given_name("写真集.txt", 6) == "写真"
  expect given_name("写真集.txt", 2) == none
  expect given_name("\u{1f600}\u{1f600}", 7) == "\u{1f600}"
  expect given_name("e\u{301}.txt", 6) == "e.txt"
}

test "a cut that has only dots and spaces leaves no name" {
  expect given_name(".profile", 1) == none
  expect given_name("..notes", 2) == none
  expect given_name("..写", 4) == none
  expect given_name(".. notes", 3) == none
  expect given_name("...notes", 3) == none
  expect given_name(" notes", 1) == none
}

test "a cut's last dots and spaces are dropped before its other dots are replaced" {
  expect given_name("my notes", 3) == "my"
  expect given_name("a.notes", 2) == "a"
  expect given_name("a. b. . abcdefghijklmnop", 8) == "a_ b"
}

test "a cut doesn't give a file an extension that it never had" {
  expect given_name("shell.php.abcdefghijklmnop", each(9, 10)) == "shell_php"
  expect given_name("shell.php.abcdefghijklmnop", 11) == "shell_php_a"
  expect given_name("shell.php.abcdefghijklmnop", 26) == "shell.php.abcdefghijklmnop"
  expect given_name(".htaccess.abcdefghijklmnop", 9) == "_htaccess"
  expect given_name("a.php.jpeg", 5) == "a_php"
  expect given_name("..notes", 3) == "__n"
  expect given_name("backup.tar.gz", 12) == "backup.ta.gz"
}

test "only the last extension is protected, so a cut may change the one before it" {
  expect given_name("shell.phpx.jpg", 13) == "shell.php.jpg"
}

test "the limit is measured on the cleaned name" {
  expect given_name("trip/day1/12:30.txt", 9) == "12_30.txt"
  expect name_from("filename*=UTF-8''caf%C3%A9s.txt", 8) == "caf.txt"
  expect given_name(concat([List.filled(2, u8(0xff)), ".txt"]), 8) == "\u{fffd}.txt"
}

test "a long name is unchanged with no limit, or one that it fits" {
  name = "写".repeat(100) + ".txt"
  expect given_name(name, each(none, 304, Int.max_value())) == name
}

test "a part keeps its field name, its type and its content limit" {
  named = [NamedLimit { name: "attachment", max_bytes: 5 }]
  file = head("name=attachment; filename=holiday.jpeg~Content-Type: image/jpeg")
  expect split("--xyz~{file}hello!~--xyz--~", Limits { named, max_file_name_bytes: 6 })
    == "<attachment h.jpeg (image/jpeg)>hello file_too_large"
}

test "a file that loses its name still has a file's limit" {
  limits = Limits { max_file_bytes: 2, max_field_bytes: 1, max_file_name_bytes: 0 }
  body = "--xyz~{head("name=f; filename=a")}hello~--xyz--~"
  expect split(body, limits) == "<f ?>he file_too_large"
}

// Examples of the limit on a file name. tests/model.tests has generated ones.

import ../limits { Limits, NamedLimit }
import ../parse/headers { Part }
import ../upload { Splitter, default_max_header_bytes }

data Received { parts: List<Part> = [], content: List<u8> = [], ending: Text = "" }

fn receive_in_chunks(body: [u8], limits: Limits, chunk_size: Size) -> Received {
  content_type = "multipart/form-data; boundary=xyz"
  var splitter = Splitter.with_limits(content_type, default_max_header_bytes, limits)
  var received = Received {}
  {
    for chunk in body.chunks(chunk_size) {
      _ = splitter.push(chunk, event => {
        match event {
          :part_begin(part) => received.parts.push(part)
          :content(bytes) => received.content.extend(bytes)
          :part_end => received.ending.add("ended")
        }

        :proceed
      })
    }

    splitter.finish()
  } catch problem {
    received.ending.add(problem.name)
  }

  received
}

// Sends a form of one part, whose headers go on with `head`. The answer has to be the same whole
// and a byte at a time.
fn receive(head: [u8], content: Str, limits: Limits) -> Received {
  start = "--xyz\r\nContent-Disposition: form-data; "
  body = concat([start, head, "\r\n\r\n{content}\r\n--xyz--\r\n"])
  whole = receive_in_chunks(body, limits, body.size)
  expect receive_in_chunks(body, limits, 1) == whole
  whole
}

// Returns the name that a file is given. It has to stay a file, and arrive whole.
fn name_from(parameter: [u8], max_file_name_bytes: Int?) -> Text? {
  received = receive(concat(["name=f; ", parameter]), "hello", Limits { max_file_name_bytes })
  expect received.parts.size == 1 and received.parts[0].is_file
  expect received.content == "hello".bytes and received.ending == "ended"
  received.parts[0].file_name
}

fn given_name(sent: [u8], limit: Int?) -> Text? {
  name_from(concat([`filename="`, sent, `"`]), limit)
}

test given_name {
  "holiday.jpeg", 12           => "holiday.jpeg"
  "holiday.jpeg", 11           => "holida.jpeg"
  "holiday.jpeg", 6            => "h.jpeg"
  "holiday.jpeg", 5            => "holid"
  "holiday.jpeg", 0            => none
  "写真集.txt", 12             => "写真.txt"
  "写真集.txt", 7              => "写.txt"
  "写真集.txt", 6              => "写真"
  "写真集.txt", 2              => none
  "backup.tar.gz", 8           => "backu.gz"
  "README", 4                  => "READ"
  ".profile", 5                => "_prof"
  "notes.abcdefghijklmno", 18  => "no.abcdefghijklmno"
  "notes.abcdefghijklmnop", 18 => "notes_abcdefghijkl"
  "..notes", 2                 => none
  "", 5                        => none
}

test "a cut doesn't give a file an extension that it never had" {
  expect given_name("shell.php.abcdefghijklmnop", each(9, 10)) == "shell_php"
  expect given_name("shell.php.abcdefghijklmnop", 11) == "shell_php_a"
  expect given_name("shell.php.abcdefghijklmnop", 26) == "shell.php.abcdefghijklmnop"
  expect given_name(".htaccess.abcdefghijklmnop", 9) == "_htaccess"
  expect given_name("a.php.jpeg", 5) == "a_php"
  expect given_name("..notes", 3) == "__n"
  expect given_name("backup.tar.gz", 12) == "backup.ta.gz"
}

test "a cut doesn't leave a space at the end" { expect given_name("my notes", 3) == "my" }

test "the limit is measured on the cleaned name" {
  expect given_name("trip/day1/12:30.txt", 9) == "12_30.txt"
  expect name_from("filename*=UTF-8''caf%C3%A9s.txt", 8) == "caf.txt"
  expect given_name(concat([List.filled(2, u8(0xff)), ".txt"]), 8) == "\u{fffd}.txt"
}

test "a long name is unchanged with no limit, or one that it fits" {
  name = "写".repeat(100) + ".txt"
  expect given_name(name, each(none, 304, Int.max_value())) == name
}

test "a part keeps its field name, its type and its content limit" {
  named = [NamedLimit { name: "attachment", max_bytes: 5 }]
  head = "name=attachment; filename=holiday.jpeg\r\nContent-Type: image/jpeg"
  part = Part { name: "attachment", is_file: true, file_name: "h.jpeg", content_type: "image/jpeg" }
  expect receive(head, "hello!", Limits { named, max_file_name_bytes: 6 })
    == Received { parts: [part], content: "hello", ending: "file_too_large" }
}

test "a file that loses its name still has a file's limit" {
  limits = Limits { max_file_bytes: 2, max_field_bytes: 1, max_file_name_bytes: 0 }
  part = Part { name: "f", is_file: true, file_name: none, content_type: none }
  expect receive("name=f; filename=a", "hello", limits)
    == Received { parts: [part], content: "he", ending: "file_too_large" }
}

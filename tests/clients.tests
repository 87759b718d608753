// Reads the same form as it was sent by curl, Go's mime/multipart and Node's FormData. Each sample
// has the request's Content-Type on its first line, and then the body.

import ../upload { Splitter }
import ./transcript { split_with }

const curl: [u8] = embed "samples/curl.txt"
const go: [u8] = embed "samples/go.txt"
const node: [u8] = embed "samples/node.txt"

fn split_sample(sample: [u8]) -> Text {
  (content_type, body) = sample.cut_bytes("\r\n")
  split_with(Splitter.new(content_type), body else "")
}

fn form_with(file_name: Str) -> Text {
  content = "line~--~\u{0}" + `\xff`
  "<title>été</><empty></><file {file_name} (application/octet-stream)>{content}</>"
}

// The file was named `dir\a "b"; é.bin`.
test "real clients' forms are read" {
  expect split_sample(curl) == form_with("a %22b%22; é.bin")
  expect split_sample(node) == form_with("a %22b%22; é.bin")
  expect split_sample(go) == form_with(`a "b"; é.bin`)
}

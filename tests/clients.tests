// Reads the same form as it was sent by curl, Go's mime/multipart and Node's FormData. Each sample
// has the request's Content-Type on its first line, and then the body.

import ../upload { Splitter }

const curl: [u8] = embed "samples/curl.txt"
const go: [u8] = embed "samples/go.txt"
const node: [u8] = embed "samples/node.txt"

fn show(sample: [u8]) -> List<u8> {
  (content_type, body) = sample.cut_bytes("\r\n")
  var splitter = Splitter.new(content_type), shown = List<u8>()
  _ = splitter.push(body else "", event => {
    match event {
      :part_begin(part) => shown.extend(concat(["<", part.name, ":{part.file_name else ""}>"]))
      :content(bytes) => shown.extend(bytes)
      :part_end => shown.extend("</>")
    }

    :proceed
  })

  splitter.finish()
  shown
}

fn form_with(file_name: Str) -> List<u8> {
  concat(["<title:>été</><empty:></><file:{file_name}>line\r\n--\r\n", [0, 0xff], "</>"])
}

// The file was named `dir\a "b"; é.bin`.
test "real clients' forms are read" {
  expect show(curl) == form_with("a %22b%22; é.bin")
  expect show(node) == form_with("a %22b%22; é.bin")
  expect show(go) == form_with(`a "b"; é.bin`)
}

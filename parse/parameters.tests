fn show(header: Str) -> Text? {
  parameters = try parse(header, ["name"])
  parameters.map(each => "{each.name.utf8_lossy()}<{each.value.utf8_lossy()}>").join(" ")
}

test show {
  `x`                        => ""
  `x; a=1; b="2"`            => "a<1> b<2>"
  `x;a = 1 2 ;; b = "" ;`    => "a<1 2> b<>"
  `x; a="1; name=2"; name=3` => "a<1; name=2> name<3>"
  `x; a="say \"hi\" \\"`     => `a<say "hi" \>`
  `x; a="C:\dir\f.txt"`      => `a<C:\dir\f.txt>`
  `x; a="1\"; b="2\"`        => `a<1\> b<2\>`
  `x; a="1`                  => none
  `x; a="1"2`                => none
  `x; a=1"; b="2"`           => none
  `x; a; b=2`                => none
  `x; =1`                    => none
  `x; name=1; NAME=2`        => none
}

test "an escaped value reads back the same" (value: List<u8>) {
  header = concat([`x; a="`, value.replace(`\`, `\\`).replace(`"`, `\"`), `"; b=2`])
  parameters = try parse(header, [])
  expect parameters.size == 2 and (try find(parameters, "A")) == value
}

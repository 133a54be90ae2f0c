fn settings_of(sheet: Str, attributes: Str = "") -> Text {
  var rules = Rules()
  rules.add(xml.parse("<style>{sheet}</style>")[0])
  settings = rules.settings(xml.parse("<g {attributes}/>")[0])
  settings.map(setting => "{setting.name}={setting.value.trim()}@{setting.line}").join(" ")
}

test "rules go in the sheet's order, then a style, and then what's important" {
  sheet = ".a, .é \{ x: 1; Y : 2 ! IMPORTANT }\n.c\{x:3}.b /* }\n */ \{;x:4;\ny:5;}"
  expect settings_of(sheet, "class=' b é' style='y:6!important;x:/*;*/7'")
    == "x=1@1 x=4@3 y=5@4 x=7@1 y=2@1 y=6@1"
}

test "what can't change a shape is left out, whatever selects it" {
  sheet = `@charset "a"; @font-face { src: url(a;b) } text, #a { font: 9px '};/*' } .a { stroke-linecap: butt; x: 1 }`
  expect settings_of(sheet, "class='a' style='-inkscape-stroke:none'") == "x=1@1"
}

test "any other selector or rule is refused at its line" {
  rule = each(
    "path",
    "#a",
    "*",
    ".a.b",
    ".a .b",
    "g.a",
    ".a:hover",
    ".a, b",
    ".",
    "@media print",
    "@import 'a';.a",
  )
  expect settings_of("\n{rule} \{ fill: red }") fails Refusal { line: 2, .. }
  expect settings_of("\n.a") fails Refusal { line: 2, .. }
  expect Rules().add(xml.parse("<style media='print'/>")[0]) fails Refusal { .. }
}

test "any text is read or refused" (text: Text) {
  var rules = Rules()
  element = Element { name: "", namespace: "", attributes: [], line: 1, text: ".a\{{text}" }
  rules.add(element) catch _ {}
}

test "whatever an address holds, the declarations and rules after it are read, on their lines" {
  marks = ["", "/*", "*/", "'", "\"", "(", "[", "]", "\{", "}", ";", "\\)", "\\\\", "é", "\n"]
  address = "a{each(marks)}b{each(marks)}"
  quoted = address.replace("'", "\\'").replace("\n", "\\\n")
  url = each("url({address})", "URL( {address} )", "url( '{quoted})' )")
  lines = url.count("\n")
  sheet = "@font-face\{src:{url}}.a\{cursor:{url};x:1/*;x:0*/}.b\{y:2}"
  style = "cursor:{url};z:3".replace("'", "&apos;")
  expect settings_of(sheet, "class='a b' style='{style}'")
    == "x=1@{1 + 2 * lines} y=2@{1 + 2 * lines} z=3@{1 + lines}"
}

test "a comment is still one inside any other brackets, and after an address" {
  start = each("curl(", "my-url(", "url (", "url('a'", "f(url(a)")
  expect settings_of(".a\{font:{start}/* );x:0;( */);y:2}", "class='a'") == "y=2@1"
}

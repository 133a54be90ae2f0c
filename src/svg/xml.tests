test "elements come in order, with their lines, namespaces and text" {
  end = each("\n", "\r\n", "\r")
  source = """
    \u{feff} <?xml version="1.0"?><!-- <a> -->
    <!DOCTYPE a PUBLIC "x>" "y" [ <!-- ' --> <!ENTITY ns "first"> <!ENTITY far SYSTEM "secret"> ]>
    <a xmlns="&ns;" xmlns:p='second'><p:b xmlns="third"
      c = "1 &lt; &#50;&#x33;"><d/></p:b ><e>f<![CDATA[<&>]]><!--
    -->g</e><q:h/></a>
    """
  elements = parse(source.replace("\n", end))
  expect elements.map(e => "{e.namespace} {e.name} {e.line} {e.end}").join(", ")
    == "first a 3 5, second b 3 3, third d 4 3, first e 4 4, q h 5 5"
  expect elements[1].attributes[1] == Attribute { name: "c", value: "1 < 23", line: 4 }
  expect elements[3].text == "f<&>\ng"
}

fn refusal_of(source: Str) -> Text {
  _ = parse(source) catch refusal { return "{refusal}" }
  "accepted"
}

test "broken XML is refused at its line" {
  source = each(
    "<a>\n<b>",
    "<a><b>\n</a>",
    "<a/>\n</a>",
    "<a/>\n<b/>",
    "<a/>\ntext",
    "<a>\n<!-- </a>",
    "<a\nb/>",
    "<a\nb=c/>",
    "<a\nb='c/>",
    "<a\nb='' b=''/>",
    "<a\nb=''c=''/>",
    "<a\nb='<'/>",
    "<a>\n&nbsp;</a>",
    "<a>\nthis & that</a>",
    "<a>\n&#xd800;</a>",
    "<a>\n< b/></a>",
    "<a\n",
    "<!-- -->\n",
    "\n<!DOCTYPE a [",
    "<a>\n<![CDATA[</a>",
    "<a>\n<b/ ></a>",
  )
  expect refusal_of(source).starts_with("line 2: broken XML: ")
}

test "an entity that names a file, holds markup or multiplies is refused where it's used" {
  (entity, count) =
    each(("SYSTEM 'secret'", 1), ("'<b/>'", 1), ("'&d;&d;'", 1), ("'{"x".repeat(1000)}'", 1000))
  expect refusal_of(
    "<!DOCTYPE a [<!ENTITY d 'x'><!ENTITY e {entity}>]>\n<a>{"&e;".repeat(count)}</a>"
  ) == "line 2: broken XML: &e isn't an entity that can be expanded"
}

test "styles from outside the elements are refused" {
  source = each("<?xml-stylesheet href='a.css'?>", "<!DOCTYPE a [<!ATTLIST a fill CDATA 'red'>]>")
  expect refusal_of("{source}<a/>").ends_with("isn't supported")
  expect refusal_of("<!DOCTYPE a [<!ATTLIST a xmlns:xlink CDATA #FIXED 'b'>]><a/>") == "accepted"
}

test "nesting has no limit" {
  expect parse("<a>".repeat(20_000) + "</a>".repeat(20_000))[0].end == 20_000
}

test "any text is read or refused" (text: Text) { _ = refusal_of("<{text}") }

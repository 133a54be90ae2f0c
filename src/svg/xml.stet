// Reads XML into a list of elements that know their lines. It never opens anything that's named.
import scan { LineIndex, Scanner }
import ./refusal { Refusal, excerpt, unsupported }

// Its descendants follow it in the list, up to `end`. `name` is without any prefix, and a prefix
// that isn't declared stands for a namespace of its own. `text` is its own, and starts on
// `text_line`.
pub data Element {
  name: Text,
  namespace: Text,
  attributes: List<Attribute>,
  line: Int,
  end: Int = 0,
  text: Text = "",
  text_line: Int = 0,
}

// `name` keeps its prefix.
pub data Attribute { name: Text, value: Text, line: Int }

pub fn Attribute.refused(self, why: Str = "isn't supported") -> Refusal {
  Refusal { line: @line, reason: "{excerpt(@name)} '{excerpt(@value)}' {why}" }
}

pub fn Element.attribute(self, name: Str) -> read Attribute? {
  @attributes.first_where(attribute => attribute.name == name)
}

// The first element is the root.
pub fn parse(source: Str) -> List<Element> {
  text = source.trim_prefix("\u{feff}").replace("\r\n", "\n").replace("\r", "\n")
  var reader = Reader { input: scan.new(text), lines: LineIndex(text), room: 100 * text.size }
  while not reader.input.is_at_end() { reader.read_next() }
  if reader.open.last() is some(tag) {
    fail broken(reader.elements[tag.index].line, "<{excerpt(tag.name)}> isn't closed")
  }

  if reader.elements.is_empty() { fail reader.broken("there's no element") }
  take reader.elements
}

fn broken(line: Int, how: Str) -> Refusal { Refusal { line, reason: "broken XML: {how}" } }

// `room` is how many more bytes the doctype's entities may expand to.
type Reader {
  input: Scanner,
  lines: LineIndex,
  room: Int,
  elements: List<Element> = [],
  open: List<OpenTag> = [],
  namespaces: List<(Text, Text)> = [],
  entities: Map<Text, Text> = Map(),
}

// `namespaces` is how many were declared outside it.
data OpenTag { name: Text, index: Int, namespaces: Int }

const blank = ascii_set(" \t\n")
const after_name = ascii_set(" \t\n<>/=\"'&;!?[]()")

fn Reader.line(self) -> Int { @lines.line_at(@input.offset()) }
fn Reader.broken(self, how: Str) -> Refusal { broken(@line(), how) }

fn Reader.read_next(edit self) {
  line = @line()
  if @input.eat("<!--") {
    // Its line ends are kept, so that what follows in a <style> is still on its own line.
    @add_text("\n".repeat(@until("-->", "a comment").count("\n")))
  } else if @input.eat("<?") {
    if @until("?>", "a <?").starts_with("xml-stylesheet") {
      fail unsupported(line, "an xml-stylesheet")
    }
  } else if not @open.is_empty() and @input.eat("<![CDATA[") {
    @add_text(@until("]]>", "a CDATA section"))
  } else if @elements.is_empty() and @input.eat("<!DOCTYPE") {
    @read_doctype()
  } else if @input.eat("</") {
    @read_end_tag()
  } else if @input.eat("<") {
    @read_start_tag()
  } else {
    if @open.is_empty() { @input.skip_while(blank) }
    (first_line, text) = (@line(), @input.eat_until('<'))
    if @open.is_empty() and not text.is_empty() {
      fail broken(first_line, "there's text outside the outermost element")
    }

    @add_text(@decode(text, first_line))
  }
}

fn Reader.add_text(edit self, text: Str) {
  if @open.last() is some(tag) { @elements[tag.index].text.add(text) }
}

// Returns what comes before `end`, and moves past that.
fn Reader.until(edit self, end: Str, thing: Str) -> Text {
  line = @line()
  inside = @input.eat_until_text(end)
  if not @input.eat(end) { fail broken(line, "{thing} isn't closed") }
  inside
}

fn Reader.name(edit self) -> Text {
  name = @input.eat_until_one_of(after_name)
  if name.is_empty() or name[0] is '0'..='9' | '-' | '.' { fail @broken("expected a name") }
  name
}

// Returns none if a quote doesn't come next.
fn Reader.quoted(edit self) -> Text? {
  @input.skip_while(blank)
  for quote in ["\"", "'"] {
    if @input.eat(quote) { return @until(quote, "a quote") }
  }

  none
}

fn Reader.read_start_tag(edit self) {
  if @open.is_empty() and not @elements.is_empty() {
    fail @broken("there's a second outermost element")
  }

  (line, name) = (@line(), @name())
  attributes = @read_attributes(name)
  @open.push(OpenTag { name, index: @elements.size, namespaces: @namespaces.size })
  for attribute in attributes {
    (first, prefix) = attribute.name.cut(':')
    if first == "xmlns" { @namespaces.push((prefix else "", attribute.value)) }
  }

  (prefix, local) = if name.cut(':') is (before, some(after)) {
    (before, after)
  } else {
    ("", name[..])
  }

  namespace = @namespaces.last_where(declared => declared.0 == prefix)?.1 else prefix
  @elements.push(Element { name: local, namespace, attributes, line, text_line: @line() })
  if @input.eat("/>") { @close() } else if not @input.eat(">") { fail @broken("expected >") }
}

fn Reader.read_attributes(edit self, tag: Str) -> List<Attribute> {
  var attributes = List<Attribute>(), names = Set<Text>()
  loop {
    is_apart = not @input.eat_while(blank).is_empty()
    if @input.peek_byte() is some('>' | '/') { return attributes }
    if not is_apart or @input.peek_byte() is none | some('<') {
      fail @broken("expected a space or > in <{excerpt(tag)}>")
    }

    (line, name) = (@line(), @name())
    @input.skip_while(blank)
    value = (if @input.eat("=") { @quoted() } else { none })
      else fail @broken("{excerpt(name)} needs a value in quotes")
    if value.has('<') { fail broken(line, "{excerpt(name)} has a < in its value") }
    if not names.add(name) { fail broken(line, "{excerpt(name)} is given twice") }
    attributes.push(Attribute { name, value: @decode(value, line), line })
  }
}

fn Reader.read_end_tag(edit self) {
  name = @name()
  if @open.last()?.name != name { fail @broken("</{excerpt(name)}> doesn't match what's open") }
  @input.skip_while(blank)
  if not @input.eat(">") { fail @broken("expected >") }
  @close()
}

fn Reader.close(edit self) {
  tag = @open.pop() else panic("a tag is open")
  @elements[tag.index].end = @elements.size
  @namespaces.truncate(tag.namespaces)
}

// Only its own entities are kept, since Illustrator writes namespaces and styles with them.
fn Reader.read_doctype(edit self) {
  line = @line()
  var depth = 1, is_in_defaults = false
  while depth > 0 {
    if @quoted() is not none {
      if is_in_defaults {
        fail unsupported(@line(), "a doctype's default for an attribute")
      }
    } else if @input.eat("<!--") {
      _ = @until("-->", "a comment")
    } else if @input.eat("<") {
      depth += 1
      is_in_defaults = @input.eat("!ATTLIST")
      if @input.eat("!ENTITY") { @read_entity() }
    } else if @input.eat(">") {
      (depth, is_in_defaults) = (depth - 1, false)
    } else if @input.eat("xmlns:xlink") {
      is_in_defaults = false
    } else if @input.next() is none {
      fail broken(line, "the doctype isn't closed")
    }
  }
}

fn Reader.read_entity(edit self) {
  @input.skip_while(blank)
  name = @name()
  if @quoted() is some(value) and not value.has('<') and not value.has('&') {
    _ = @entities.get_or_insert(name, value)
  }
}

// Replaces the entities in some text that starts on a line.
fn Reader.decode(edit self, text: Str, line: Int) -> Text {
  var input = scan.new(text), decoded = ""
  loop {
    decoded.add(input.eat_until('&'))
    if not input.eat("&") { return decoded }
    name = input.eat_until_one_of(after_name)
    is_whole = input.eat(";")
    if is_whole and character(name) is some(found) {
      decoded.push_char(found)
    } else if is_whole and @entities.get(name) is some(value) and value.size <= @room {
      @room -= value.size
      decoded.add(value)
    } else {
      here = line + input.text_since(0).count("\n")
      fail broken(here, "&{excerpt(name)} isn't an entity that can be expanded")
    }
  }
}

fn character(entity: Str) -> Char? {
  match entity {
    "amp" => '&'
    "lt" => '<'
    "gt" => '>'
    "quot" => '"'
    "apos" => '\''
    else => {
      digits = try entity.strip_prefix("#")
      code = if digits.strip_prefix("x") is some(hex) {
        hex.parse_digits(16)
      } else {
        digits.parse_digits(10)
      }

      Char.of(try u32.of(try code))
    }
  }
}

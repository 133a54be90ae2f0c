// Reads styles and class rules, and puts an element's in order of precedence.
import html/css_syntax
import ./refusal { Refusal, excerpt, unsupported }
import ./xml { Attribute, Element }

// `order` is its place among those that it was read with.
data Declaration { setting: Attribute, is_important: Bool, order: Int }

pub type Rules { by_class: Map<Text, List<Declaration>> = Map(), count: Int = 0 }

pub fn Rules.new() -> Rules { Rules {} }

// Adds the rules of a <style>.
pub fn Rules.add(edit self, element: Element) {
  for (name, usual) in [("type", "text/css"[..]), ("media", "screen"[..])] {
    if element.attribute(name) is some(attribute) and not ["", "all", usual].has(attribute.value) {
      fail attribute.refused()
    }
  }

  text = cleaned(element.text)
  var input = Input { rest: text, line: element.text_line }
  while input.skip_blanks() {
    if input.rest.starts_with("@charset") {
      _ = input.until(";")
      continue
    }

    line = input.line
    (selectors, has_block) = input.until("\{")
    if selectors.starts_with("@") and not selectors.starts_with("@font-face") {
      fail unsupported(line, "the rule '{excerpt(selectors)}'")
    }

    if not has_block {
      fail Refusal { line, reason: "broken style, at '{excerpt(selectors)}'" }
    }

    block_line = input.line
    block = declarations(input.until("}").0, block_line, @count)
    @count += block.size
    if block.is_empty() or selectors.starts_with("@") { continue }
    for selector in selectors.split(',') {
      class =
        class_of(selector.trim()) else fail unsupported(line, "the selector '{excerpt(selector)}'")
      @by_class.get_or_insert(class, []).extend(block)
    }
  }
}

fn class_of(selector: Str) -> Str? {
  name = try selector.strip_prefix(".")
  is_name = not name.is_empty() and not name[0].is_digit()
  if is_name and name.bytes.all(byte => css_syntax.is_ident_byte(byte)) { name } else { none }
}

// Returns what an element's classes and its `style` set. Each overrides those before it.
pub fn Rules.settings(self, element: Element) -> List<Attribute> {
  var found = List<Declaration>()
  if element.attribute("class") is some(classes) {
    for class in classes.value.words() {
      if @by_class.get(class) is some(block) { found.extend(block) }
    }
  }

  if element.attribute("style") is some(style) {
    found.extend(declarations(cleaned(style.value), style.line, @count))
  }

  found.sort_by(declaration => (declaration.is_important, declaration.order))
  found.map(declaration => declaration.setting)
}

// Leaves out the harmless ones.
fn declarations(text: Str, first_line: Int, first_order: Int) -> List<Declaration> {
  var input = Input { rest: text, line: first_line }, found = List<Declaration>()
  while input.skip_blanks() {
    line = input.line
    (written_name, written_value) = input.until(";").0.cut(':')
    name = written_name.trim().lower_ascii()
    if is_harmless(name) { continue }
    (value, flag) = (written_value else "").cut_last('!')
    is_important = flag?.trim().equals_no_case_ascii("important") else false
    found.push(Declaration {
      setting: Attribute {
        name,
        value: if is_important { value } else { written_value else "" },
        line,
      },
      is_important,
      order: first_order + found.size,
    })
  }

  found
}

// These can't change what's seen of a shape, unless something that's refused is there too. A
// stroke's ends and corners are always round.
const harmless = """
  alignment-baseline baseline-shift block-progression clip-rule cursor direction dominant-baseline
  enable-background image-rendering inline-size isolation kerning letter-spacing lighting-color
  line-height overflow pointer-events stroke-dashoffset stroke-linecap stroke-linejoin
  stroke-miterlimit touch-action unicode-bidi user-select vertical-align white-space word-spacing
  writing-mode
  """

const harmless_prefixes =
  "-- -inkscape- color- flood- font glyph- shape- solid- stop- text- transition"

fn is_harmless(name: Str) -> Bool {
  name.is_empty()
    or harmless.words().has(name)
    or harmless_prefixes.words().any(prefix => name.starts_with(prefix))
}

// Whether some CSS names a line under, over or through text. It's searched as it's written, since
// text's declarations are left out as harmless, whatever selects them.
pub fn mentions_underline(css: Str) -> Bool {
  lower = css.lower_ascii()
  ["underline", "overline", "line-through"].any(line => lower.contains(line))
}

type Input { rest: Str, line: Int }

// Returns whether anything is left.
fn Input.skip_blanks(edit self) -> Bool {
  after = @rest.trim_start()
  @line += @rest[..@rest.size - after.size].count("\n")
  @rest = after
  not after.is_empty()
}

// Returns what comes before a stop that isn't in quotes or brackets, and whether there was one.
fn Input.until(edit self, stop: AsciiSet) -> (Str, Bool) {
  (before, after) = css_syntax.cut_outside(@rest, stop)
  @line += before.count("\n")
  @rest = after else ""
  (before, after is not none)
}

// Drops the comments, but keeps their line ends. An address that isn't in quotes has no comments,
// strings or brackets, so whatever looks like one is escaped.
fn cleaned(css: Str) -> Text {
  var kept = "", start = 0, at = 0, is_in_address = false
  while at < css.size {
    if is_in_address {
      if css[at] is '"' | '\'' | '(' | '[' | ']' | '{' | '}' {
        kept.add("{css[start..at]}\\")
        start = at
      }

      is_in_address = css[at] != ')'
      at += if css[at] == '\\' { 2 } else { 1 }
    } else if css.bytes[at..].starts_with("/*") {
      (comment, _) = css[at + 2..].cut_text("*/")
      kept.add("{css[start..at]} {"\n".repeat(comment.count("\n"))}")
      start = min(at + comment.size + 4, css.size)
      at = start
    } else if starts_bare_address(css.bytes[at..]) {
      (at, is_in_address) = (at + "url(".size, true)
    } else {
      // A name is passed over whole, since it may only end in "url".
      at = max(at + css_syntax.name_size(css.bytes[at..]), css_syntax.skip_token(css, at))
    }
  }

  kept + css[start..]
}

fn starts_bare_address(css: [u8]) -> Bool {
  css.first_items(4).equals_no_case_ascii("url(")
    and css[4..].trim_start().first() is not some('"' | '\'')
}

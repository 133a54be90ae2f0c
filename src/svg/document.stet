// Walks an SVG's tree, passes each shape that isn't hidden to the painter, and refuses any element
// that would look different in a browser.
import vectors { vec2 }
import /src/outlines { Transform }
import ./artwork { Artwork }
import ./css { Rules }
import ./numbers
import ./painter
import ./refusal { Refusal, excerpt, unsupported }
import ./shapes { Shape }
import ./style { Style }
import ./unpainted
import ./xml { Element }

pub fn is_svg(text: Str) -> Bool { text.trim_prefix("\u{feff}").trim_start().starts_with("<") }

pub fn parse(text: Str) -> Artwork {
  document = Document.of(xml.parse(text))
  page = Scope {
    end: document.elements.size,
    kind: :group,
    style: Style.of_page(document.elements),
    transform: Transform { y: vec2(0.0, -1.0) },
  }

  var artwork = Artwork(), scopes: List<Scope> = [page], index = 0
  while document.elements.get(index) is some(element) {
    while scopes[scopes.size - 1].end <= index { _ = scopes.pop() }
    if document.enter(element, scopes[scopes.size - 1], is_root: index == 0) is some(scope) {
      document.draw(element, scope, edit artwork)
      scopes.push(scope)
      index += 1
    } else {
      index = element.end
    }
  }

  artwork
}

// `ids` gives the index of the first element with each.
type Document { elements: List<Element>, rules: Rules = Rules(), ids: Map<Text, Int> = Map() }

const svg_namespace = "http://www.w3.org/2000/svg"
const html_namespace = "http://www.w3.org/1999/xhtml"

// These can change any part of the picture, even from a part that's hidden.
const active = "script animate animateColor animateMotion animateTransform set discard"

fn Document.of(take elements: List<Element>) -> Document {
  root = elements[0]
  if root.name != "svg" or not [svg_namespace, "", "svg"].has(root.namespace) {
    fail Refusal { line: root.line, reason: "<{excerpt(root.name)}> isn't SVG's <svg>" }
  }

  var document = Document { elements }
  for index, element in document.elements {
    is_html = element.namespace == html_namespace and element.name is "script" | "style" | "link"
    if is_html or document.is_own(element) and active.words().has(element.name) {
      fail unsupported(element.line, "<{element.name}>")
    }

    if not document.is_own(element) { continue }
    if element.attribute("onload") is some(script) { fail script.refused() }
    if element.attribute("id") is some(id) { _ = document.ids.get_or_insert(id.value, index) }
    if element.name == "style" { document.rules.add(element) }
  }

  document
}

// Any other element is an editor's own. SVG's namespace, or its usual prefix, may be undeclared.
fn Document.is_own(self, element: Element) -> Bool {
  element.namespace == svg_namespace
    or element.namespace == "svg"
    or element.namespace == @elements[0].namespace
}

// None of these is seen unless something that's refused refers to it.
const unseen = """
  title desc metadata defs style symbol linearGradient radialGradient meshgradient pattern hatch
  solidColor clipPath mask marker filter font font-face color-profile cursor view
  """

// Text has the line on which it starts to be painted.
type Kind = group | shape(Shape) | text(Int) | other

// An element that's been entered, and what its children inherit.
data Scope { end: Int, kind: Kind, style: Style, transform: Transform }

// Returns none if nothing in the element can be seen.
fn Document.enter(self, element: Element, parent: Scope, is_root: Bool) -> Scope? {
  if not @is_own(element) or unseen.words().has(element.name) { return none }
  kind: Kind = match parent.kind {
    :text(line) => :text(if parent.style.paints_text() { line } else { element.line })
    :shape(_) | :other => :other
    :group if is_root or element.name is "g" | "a" => :group
    :group if element.name is "text" | "flowRoot" => :text(element.line)
    :group => if Shape.from_name(element.name) is some(shape) { :shape(shape) } else { :other }
  }

  var style = try parent.style.inside(element, @rules, is_root)

  // Text is never inside a shape, and there may be very many shapes.
  if kind is not :shape(_) { style.note_underline(element) }

  own = own_transform(element, kind, edit style)
  Scope { end: element.end, kind, style, transform: parent.transform.after(own) }
}

// A shape or some text may yet turn out to paint nothing, and is then skipped whatever its
// transform. So the refusal of a broken one waits in its style, until a colour is asked for.
fn own_transform(element: Element, kind: Kind, edit style: Style) -> Transform {
  written = element.attribute("transform") else return Transform {}
  numbers.transform(written) catch refusal {
    if kind is :group | :other { fail refusal }
    style.bar_with(refusal)
    Transform {}
  }
}

// Whether a <use> that's invisible may refer to something that makes itself visible.
fn Document.may_show_through(self, element: Element) -> Bool {
  element.name == "use" and element.attributes.any(link => {
    link.name.ends_with("href")
      and @ids.get(link.value.trim_prefix("#")) is some(index)
      and @elements[index..@elements[index].end].any(inner => {
        inner.name == "use" or style.overrides_hiding(inner, @rules)
      })
  })
}

// It's for one element, without its children.
fn Document.draw(self, element: Element, scope: Scope, edit artwork: Artwork) {
  Scope { kind, style, transform, .. } = scope
  if not style.is_visible() and not @may_show_through(element) { return }
  style.refuse_filter()
  match kind {
    :group => {}
    :shape(shape) => {
      if shape.can_have_markers { style.refuse_markers() }
      placed = unpainted.outlines_to_paint(shape, element, style, transform, @rules)
      painter.paint(edit artwork, placed, element, style, transform)
    }
    :text(line) => if unpainted.text_shows(element, style) {
      fail Refusal { line, reason: "text isn't supported: convert it to paths" }
    }
    :other => {
      tag = "<{excerpt(element.name)}>"
      fail unsupported(element.line, if element.name == "svg" { "a nested {tag}" } else { tag })
    }
  }
}

// What an element is painted with, once it has inherited from its parent.
import /src/painting { FillRule }
import ./colours { Rgb }
import ./css { Rules }
import ./numbers
import ./refusal { Refusal }
import ./xml { Attribute, Element }

// Each is written with hyphens.
table Property     | initial: Str | is_inherited: Bool {
  fill             | "black"      | true
  fill_opacity     | "1"          | true
  fill_rule        | "nonzero"    | true
  stroke           | "none"       | true
  stroke_opacity   | "1"          | true
  stroke_width     | "1"          | true
  stroke_dasharray | "none"       | true
  color            | "black"      | true
  paint_order      | "normal"     | true
  visibility       | "visible"    | true
  marker           | "none"       | true
  marker_start     | "none"       | true
  marker_mid       | "none"       | true
  marker_end       | "none"       | true
  display          | "inline"     | false
  opacity          | "1"          | false
  clip_path        | "none"       | false
  mask             | "none"       | false
  filter           | "none"       | false
  mix_blend_mode   | "normal"     | false
  vector_effect    | "none"       | false
  transform_origin | "0 0"        | false
  transform_box    | "view-box"   | false
}

const markers = [Property.marker, :marker_start, :marker_mid, :marker_end]

fn property_of(name: Str) -> Property? {
  if name.has('_') { none } else { Property.from_name(name.replace("-", "_")) }
}

// `settings` leaves out those that have their initial values. `obstacle` is something unsupported,
// on this element or around it, that would change whatever is painted here. `may_be_underlined` is
// of any text here, and covers a line over or through it too.
pub type Style {
  settings: Map<Property, Attribute> = Map(),
  obstacle: Refusal? = none,
  pub readonly may_be_underlined: Bool = false,
}

// What the root inherits. An underline in any <style> is taken to reach all text.
pub fn Style.of_page(elements: [Element]) -> Style {
  Style {
    may_be_underlined: elements.any(
      sheet => sheet.name == "style" and css.mentions_underline(sheet.text)
    ),
  }
}

// Returns none if the element and all that's in it are hidden.
pub fn Style.inside(self, element: Element, rules: Rules, is_root: Bool) -> Style? {
  var style = self
  style.settings.retain((property, _) => property.is_inherited)
  for attribute in element.attributes {
    if property_of(attribute.name) is some(property) { style.set(property, attribute, self) }
    if attribute.name is "systemLanguage" | "requiredExtensions" { style.bar(attribute) }
  }

  for setting in rules.settings(element) {
    match property_of(setting.name) {
      some(:marker) => for marker in markers { style.set(marker, setting, self) }
      some(property) => style.set(property, setting, self)
      none => if not (is_root and is_of_blank_page(setting)) { style.bar(setting) }
    }
  }

  if style.word(:display) == "none" or style.opacity(:opacity) == 0.0 { return none }
  if style.partial_opacity(:opacity) is some(setting) { style.bar(setting) }
  style.bar_any([:clip_path, :mask, :filter, :mix_blend_mode])
  if element.attribute("transform") is not none {
    style.bar_any([:transform_origin, :transform_box])
  }

  style
}

// An underline that's set on an element reaches all the text in it.
pub fn Style.note_underline(edit self, element: Element) {
  @may_be_underlined = @may_be_underlined or ["text-decoration", "style"].any(name => {
    element.attribute(name) is some(attribute) and css.mentions_underline(attribute.value)
  })
}

fn Style.set(edit self, property: Property, setting: Attribute, parent: Style) {
  word = setting.value.trim().lower_ascii()
  inherits = word == "inherit" or property == :color and word == "currentcolor"
  if inherits and parent.settings.get(property) is some(inherited) {
    @settings[property] = inherited
  } else if inherits or word == property.initial {
    _ = @settings.swap_remove(property)
  } else if not word.is_empty() {
    @settings[property] = setting
  }
}

fn Style.word(self, property: Property) -> Text {
  (@settings.get(property) else return property.initial).value.trim().lower_ascii()
}

fn Style.refused(self, property: Property, why: Str = "isn't supported") -> Refusal {
  (@settings.get(property) else panic("initial values are supported")).refused(why)
}

// It's refused if anything is painted here.
pub fn Style.bar_with(edit self, take refusal: Refusal) {
  if @obstacle is none { @obstacle = refusal }
}

fn Style.bar(edit self, setting: Attribute) { @bar_with(setting.refused()) }

fn Style.bar_any(edit self, properties: [Property]) {
  for property in properties {
    if @settings.get(property) is some(setting) { @bar(setting) }
  }
}

// Whether it's about the page's size or place, or makes its background white.
fn is_of_blank_page(setting: Attribute) -> Bool {
  if setting.name is "background" | "background-color" {
    return setting.value.trim() is "none" | "transparent"
      or colours.tone_of(setting.value) == :white
  }

  starts = "width height max- min- margin padding position left top"
  starts.words().any(start => setting.name.starts_with(start))
}

// It's from 0 to 1, or none if it isn't a number.
fn Style.opacity(self, property: Property) -> F64? {
  setting = @settings.get(property) else return 1.0
  share =
    numbers.in_unit(setting, "") else numbers.in_unit(setting, "%").map(percent => percent / 100.0)
  share.map(number => number.clamp(0.0, 1.0))
}

fn Style.partial_opacity(self, property: Property) -> Attribute? {
  opacity = @opacity(property)
  if opacity == 0.0 or opacity == 1.0 { none } else { @settings.get(property) }
}

pub fn Style.is_visible(self) -> Bool {
  match @word(:visibility) {
    "visible" => true
    "hidden" | "collapse" => false
    else => fail @refused(:visibility)
  }
}

// Whether an element would be visible even inside one that isn't.
pub fn overrides_hiding(element: Element, rules: Rules) -> Bool {
  (element.attributes + rules.settings(element)).any(setting => {
    setting.name == "visibility" and setting.value.trim().equals_no_case_ascii("visible")
  })
}

pub table Paint | colour: Property | opacity: Property {
  fill          | :fill            | :fill_opacity
  stroke        | :stroke          | :stroke_opacity
}

pub fn Style.has(self, paint: Paint) -> Bool {
  colour = @word(paint.colour)
  colour != "none"
    and @opacity(paint.opacity) != 0.0
    and not colours.is_clear(if colour == "currentcolor" { @word(:color) } else { colour })
}

// Whether it has a stroke of any width, in any unit.
pub fn Style.has_pen(self) -> Bool {
  @has(:stroke) and not (@settings.get(:stroke_width) is some(width) and numbers.is_zero(width))
}

pub fn Style.paints_text(self) -> Bool { @is_visible() and (@has(:fill) or @has(:stroke)) }

// The colour of a fill or a stroke that's to be painted. It fails if anything would change its
// look.
pub fn Style.colour(self, paint: Paint) -> Rgb {
  if @obstacle is some(refusal) { fail refusal }
  if @partial_opacity(paint.opacity) is some(setting) { fail setting.refused() }
  if paint == :stroke {
    if @word(:vector_effect) != "none" { fail @refused(:vector_effect) }
    if @is_dashed() {
      fail @refused(:stroke_dasharray, "makes dashes, which aren't supported")
    }
  }

  colour = @word(paint.colour)
  if colour == "currentcolor" {
    if colours.parse(@word(:color)) is some(current) and current.tone() == :dark { return current }
    fail @refused(:color, "isn't supported with currentColor, which is black")
  }

  if colour.starts_with("url(") {
    fail @refused(paint.colour, "is a gradient or a pattern, which isn't supported")
  }

  colours.parse(colour)
    else fail @refused(paint.colour, "isn't a supported colour: write it as #rrggbb")
}

fn Style.is_dashed(self) -> Bool {
  dashes = @word(:stroke_dasharray)
  dashes != "none" and dashes.split_in(ascii_set(" ,")).any(dash => {
    not dash.is_empty() and dash.trim_suffix("px").to_float() != 0.0
  })
}

pub fn Style.fill_rule(self) -> FillRule {
  FillRule.from_name(@word(:fill_rule)) else fail @refused(:fill_rule)
}

pub fn Style.stroke_width(self) -> F64 {
  numbers.size(@settings.get(:stroke_width) else return 1.0)
}

// A filter can paint by itself, so it's refused even where there's no shape.
pub fn Style.refuse_filter(self) {
  if @settings.has(:filter) { fail @refused(:filter) }
}

pub fn Style.refuse_markers(self) {
  for marker in markers {
    if @settings.has(marker) { fail @refused(marker) }
  }
}

pub fn Style.refuse_fill_over_stroke(self) {
  if @word(:paint_order).words().first_where(word => word != "markers") == "stroke" {
    fail @refused(:paint_order)
  }
}

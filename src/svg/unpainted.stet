// Decides what paints nothing, in an SVG that isn't hidden. Such a thing is skipped, even if it
// would otherwise be refused.
//
// Text has one check, `text_shows`. A shape goes through these in turn, from the quickest:
// 1. `outlines_to_paint` catches one that has no fill or stroke, has no size, or is squashed flat.
// 2. `outlines_to_fill` catches an outline that's all on one line. It may still be stroked.
// 3. `paints_anything` catches a fill that only goes back over itself. It's slow, so such a fill
//    becomes a coat like any other, and it's only asked where the answer matters: before a fill's
//    paint is refused, before some remarks on colours, and by `trim`, for the picture's size.
import /src/hatching
import /src/outlines { Box, Outline, Point, Transform }
import /src/painting { Coat, Judged, Painting }
import ./css { Rules }
import ./shapes { Shape }
import ./style { Style }
import ./xml { Element }

// It's for one element of some text, without its children.
pub fn text_shows(element: Element, style: Style) -> Bool {
  if not style.paints_text() { return false }

  // These two show what's written elsewhere.
  if element.name is "tref" | "altGlyph" { return true }

  // An underline can be seen even where there are only spaces.
  element.text.chars.any(c => style.may_be_underlined or not c.is_space())
}

// Returns a shape's outlines on the page, which are none if it plainly paints nothing. That's told
// before its lengths are read, since those may be in any unit.
pub fn outlines_to_paint(
  shape: Shape,
  element: Element,
  style: Style,
  transform: Transform,
  rules: Rules,
) -> List<Outline> {
  has_paint = style.has_pen() or style.has(:fill) and shape != :line
  if not has_paint { return [] }

  // A browser draws nothing that's been squashed flat.
  is_collapsed = shape.has_no_size(element) or transform.scale() == 0.0
  if not is_collapsed { return shape.placed(element, transform) }

  // A style's geometry isn't applied, but a browser might draw the shape by it. So this one isn't
  // let off the refusal of its lengths.
  if rules.settings(element).any(setting => is_geometry(setting.name)) {
    _ = shape.placed(element, transform)
  }

  []
}

fn is_geometry(property: Str) -> Bool {
  property is "width" | "height" | "r" | "rx" | "ry" | "transform"
}

// Returns those of a shape's outlines that have an inside to fill, if it has a fill.
pub fn outlines_to_fill(placed: [Outline], style: Style) -> List<Outline> {
  if not style.has(:fill) { return [] }
  placed.filter(outline => not outlines.is_on_one_line(outline))
}

// Whether a coat would leave any ink if it were dark and nothing covered it. A fill doesn't if its
// outlines only go back over each other.
pub fn paints_anything(coat: Coat, judged: Judged) -> Bool {
  if coat.brush is :pen(_) { return true }
  evened = coat.outlines.map(outline => outlines.with_exact_half_turns(outline))
  dark = Coat { outlines: evened, brush: coat.brush, is_dark: true }
  hatching.leaves_ink(Painting.of([dark], judged) else return false)
}

// Leaves out any dark fill, or outline of one, that paints nothing and would add to the picture's
// size. That takes time to tell, so it's only asked of those that reach beyond the paint so far.
pub fn trim(coats: [Coat]) -> List<Coat> {
  var parts = dark_parts(coats)
  whole = Box.of_all(parts.map(part => part.box)) else return coats
  sort_outermost_first(edit parts, whole.middle())

  var verdicts = Verdicts { judged: :in_picture(whole.longer_side()) }, painted: Box? = none
  for part in parts {
    coat = coats[part.coat]
    if painted is some(box) and part.is_within(box, coat) { continue }
    if verdicts.judge(part, coat) { painted = Box.of_all([part.box, painted else part.box]) }
  }

  verdicts.kept_of(coats)
}

// One outline of a dark coat, and the box around its samples.
data Part { coat: Int, index: Int, box: Box }

fn dark_parts(coats: [Coat]) -> List<Part> {
  var parts = List<Part>()
  for i, coat in coats {
    if not coat.is_dark { continue }
    for index, outline in coat.outlines {
      parts.push(Part { coat: i, index, box: Box.around(outlines.samples(outline), coat.radius()) })
    }
  }

  parts
}

// In this order, few parts reach beyond those before them.
fn sort_outermost_first(edit parts: List<Part>, middle: Point) {
  parts.sort_by(part => -(part.box.high - middle).max(middle - part.box.low).max_abs_component())
}

fn Part.is_within(self, box: Box, coat: Coat) -> Bool {
  box.holds(@box.widened(outlines.beyond_samples(coat.outlines[@index])))
}

// What's been found so far, by the indexes of coats and of their outlines. Each coat is only tried
// once, however many parts it has.
type Verdicts {
  judged: Judged,
  coat_paints: Map<Int, Bool> = Map(),
  unpainted_outlines: Set<(Int, Int)> = Set(),
}

// Returns whether a part paints, both with the rest of its coat and by itself.
fn Verdicts.judge(edit self, part: Part, coat: Coat) -> Bool {
  judged = @judged
  if not @coat_paints.get_or_insert_by(part.coat, () => paints_anything(coat, judged)) {
    return false
  }

  paints = coat.outlines.size == 1 or paints_anything(coat.only([part.index]), judged)
  if not paints { @unpainted_outlines.add((part.coat, part.index)) }
  paints
}

// Whatever wasn't tried is kept.
fn Verdicts.kept_of(self, coats: [Coat]) -> List<Coat> {
  var kept = List<Coat>()
  for i, coat in coats {
    if @coat_paints.get(i) == false { continue }
    indexes = List.filled_by(coat.outlines.size, index => index)
    kept.push(coat.only(indexes.filter(index => not @unpainted_outlines.has((i, index)))))
  }

  kept
}

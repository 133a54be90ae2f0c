// Adds a shape's fill and its stroke to the artwork, or refuses paint that isn't supported.
import /src/outlines { Outline, Transform }
import /src/painting { Coat }
import ./artwork { Artwork }
import ./colours { Tone }
import ./range
import ./style { Style }
import ./unpainted
import ./xml { Element }

// `placed` are the element's outlines on the page, and `transform` is what put them there.
pub fn paint(
  edit artwork: Artwork,
  take placed: List<Outline>,
  element: Element,
  style: Style,
  transform: Transform,
) {
  if placed.is_empty() { return }
  fill = add_fill(edit artwork, unpainted.outlines_to_fill(placed, style), style)
  if not style.has_pen() { return }

  (width, colour) = (style.stroke_width() * transform.scale(), style.colour(:stroke))
  range.check_width(width, element)
  if fill is some(under) and (under == :dark) != (colour.tone() == :dark) {
    style.refuse_fill_over_stroke()
  }

  artwork.add(placed, :pen(width / 2.0), colour)
}

// Returns the tone of the coat that it adds, if it adds one.
fn add_fill(edit artwork: Artwork, take outlines: List<Outline>, style: Style) -> Tone? {
  if outlines.is_empty() { return none }
  colour = style.colour(:fill) catch refusal {
    // Paint that isn't supported does no harm if it's put nowhere.
    coat = Coat { outlines, brush: :fill(style.fill_rule()), is_dark: true }
    if unpainted.paints_anything(coat, :alone) { fail refusal }
    return none
  }

  artwork.add(outlines, :fill(style.fill_rule()), colour)
  colour.tone()
}

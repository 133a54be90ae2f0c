// The paint that an SVG puts down, the ink that it leaves, and the questions about its colours.
import /src/hatching { Hatched }
import /src/outlines { Outline }
import /src/painting { Brush, Coat }
import ./colours { Rgb }
import ./unpainted

// The coats are in order, with y running up, and `colours` has each one's.
pub type Artwork { pub readonly coats: List<Coat> = [], colours: List<Rgb> = [] }
  claim @colours.size == @coats.size
  claim every i in 0..@coats.size { @coats[i].is_dark == (@colours[i].tone() == :dark) }

pub fn Artwork.new() -> Artwork { Artwork {} }

pub fn Artwork.add(edit self, take outlines: List<Outline>, brush: Brush, colour: Rgb) {
  @coats.push(Coat { outlines, brush, is_dark: colour.tone() == :dark })
  @colours.push(colour)
}

// Why an SVG leaves no ink.
pub type NoInk = nothing_drawn | left_as_paper

pub NoInk is Shown {
  fn text(self) -> Text {
    match self {
      :nothing_drawn => "nothing is drawn"
      :left_as_paper => "nothing is drawn: light colours are left as paper, so use a darker one"
    }
  }
}

// Turns the dark paint that shows into strokes.
pub fn Artwork.hatch(self) -> Hatched {
  hatching.hatch(unpainted.trim(@coats))
    else fail if @has_light_or_white_paint() { NoInk.left_as_paper } else { NoInk.nothing_drawn }
}

fn Artwork.has_light_or_white_paint(self) -> Bool {
  @coats.any(coat => not coat.is_dark and unpainted.paints_anything(coat, :alone))
}

// It doesn't count white.
pub fn Artwork.has_light_colours(self) -> Bool { @colours.any(colour => colour.tone() == :light) }

// Whether two or more were painted, covered or not.
pub fn Artwork.has_two_dark_colours(self) -> Bool {
  claim result == any i in 0..@coats.size {
    any j in 0..@coats.size {
      @paints_dark(i) and @paints_dark(j) and @colours[i] != @colours[j]
    }
  }

  // With neither note, no two colours look alike on the mat: one is ink, and the other is white.
  claim if not result and not @has_light_colours() {
    every i in 0..@coats.size {
      every j in 0..@coats.size {
        if @paints(i) and @paints(j) and @colours[i] != @colours[j] {
          @coats[i].is_dark != @coats[j].is_dark
            and (@coats[i].is_dark or @colours[i].tone() == :white)
        }
      }
    }
  }

  dark = List.filled_by(@coats.size, i => i).filter(i => @coats[i].is_dark)

  // It takes time to tell whether a coat paints anything, so that's asked last.
  if dark.all(i => @colours[i] == @colours[dark[0]]) { return false }
  first = dark.first_where(i => unpainted.paints_anything(@coats[i], :alone)) else return false
  dark.any(i => @colours[i] != @colours[first] and unpainted.paints_anything(@coats[i], :alone))
}

spec fn Artwork.paints(self, i: Int) -> Bool { unpainted.paints_anything(@coats[i], :alone) }
spec fn Artwork.paints_dark(self, i: Int) -> Bool { @coats[i].is_dark and @paints(i) }

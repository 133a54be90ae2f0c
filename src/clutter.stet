// Looks for clutter in a picture: any place in its box where the mirror shows a margin's ink, the
// table or the room.
//
// It traces the box in patches, and halves any whose lines could have clutter between them.
import masks
import vectors { Vec2, vec2 }
import ./clipping
import ./floats { greater, greatest, least, lesser }
import ./optics { Landings, Mirror, lanes }
import ./paper { Grid }
import ./patches { Lattice, Patch, View }
import ./picture { Picture }
import ./writing { Writing }

// How far apart the lines look, at most, in mm. Clutter that's 1 mm across has to be found, but it
// may be a sliver along the mirror's edge, or lettering whose strokes the mirror has made thin.
const spacing_anywhere: F32 = 0.5
const spacing_at_mirror_edge: F32 = 0.05
const spacing_near_clutter: F32 = 0.01

// Returns a point of the picture that shows clutter. `mirror` is all of it, since the part that the
// view leaves out shows the room.
pub fn find(picture: Picture, view: View, mirror: Mirror, take margins: Writing) -> Vec2<F32>? {
  size = vec2(picture.width, picture.height).to_f32()
  var search = Search { view, mirror_height: F32(mirror.height), margins }
  search.find_in(Patch { corner: size.scale(-0.5), size })
}

// The lattice is of the patch that was traced last. `on_mirror` has a bit for each of its lines
// that meets the mirror.
type Search {
  view: View,
  mirror_height: F32,
  margins: Writing,
  lattice: Lattice = [Landings.none_landed(); lanes],
  on_mirror: [u16; lanes] = [0; lanes],
}

fn Search.find_in(edit self, patch: Patch) -> Vec2<F32>? {
  spacing = max(patch.size.x, patch.size.y) * @view.placement.size / F32(lanes - 1)
  if spacing > spacing_anywhere { return @find_in_halves(patch) }

  grid = @view.grid
  (low, high) = try @trace(patch)
  var wanted = if @on_mirror.all(row => row == 0xffff) {
    spacing_anywhere
  } else {
    spacing_at_mirror_edge
  }

  if not (grid.holds(low) and grid.holds(high)) {
    near = @margins.near(low, high)
    if not (near.is_empty() and grid.is_on_paper(low) and grid.is_on_paper(high)) {
      if @find_traced(patch, near) is some(point) { return point }
      wanted = spacing_near_clutter
    }
  }

  if spacing > wanted { @find_in_halves(patch) } else { none }
}

fn Search.find_in_halves(edit self, patch: Patch) -> Vec2<F32>? {
  way: Vec2<F32> = if patch.size.x > patch.size.y { vec2(1.0, 0.0) } else { vec2(0.0, 1.0) }
  size = patch.size - patch.size.times(way).scale(0.5)
  @find_in(patch.piece(size, 0.0, 0.0)) else @find_in(patch.piece(size, way.x, way.y))
}

// The box around a patch's landings is widened by this share of its longer side, which is about two
// of their steps, to allow for the lines between them.
const allowance: F32 = 0.125

// Returns two corners of a box, in pixels, around all that a patch can show. It's endless if a line
// never comes down, and there's none if they all miss the mirror.
simd fn Search.trace(edit self, patch: Patch) -> (Vec2<F32>, Vec2<F32>)? {
  View { scene, placement, grid } = @view
  endless = F32.infinity()
  var lefts = [endless; lanes], rights = [-endless; lanes]
  var tops = [endless; lanes], feet = [-endless; lanes]
  for row in 0..lanes {
    hits = placement.strike(scene, patch.xs(), [patch.y(row); lanes])
    landings = scene.bounce(hits)
    @lattice[row] = landings
    @on_mirror[row] = masks.bitmask_x16(lane => hits.is_on_side(lane, @mirror_height))
    for lane in 0..lanes {
      place = grid.locate(landings.x[lane], landings.y[lane])
      has_landed = landings.landed[lane] != 0
      other = if hits.is_on_side(lane, @mirror_height) { -endless } else { endless }
      lefts[lane] = lesser(lefts[lane], if has_landed { place.x } else { other })
      rights[lane] = greater(rights[lane], if has_landed { place.x } else { -other })
      tops[lane] = lesser(tops[lane], if has_landed { place.y } else { other })
      feet[lane] = greater(feet[lane], if has_landed { place.y } else { -other })
    }
  }

  if @on_mirror.all(row => row == 0) { return none }
  (low, high) = (vec2(least(lefts), least(tops)), vec2(greatest(rights), greatest(feet)))
  beyond = (high - low).max_abs_component() * allowance
  (low - vec2(beyond, beyond), high + vec2(beyond, beyond))
}

// Tries each line of the patch that was traced last.
fn Search.find_traced(self, patch: Patch, writing: Writing) -> Vec2<F32>? {
  View { scene, placement, grid } = @view
  for row in 0..lanes {
    for column, x in patch.xs() {
      if ((@on_mirror[row] >> column) & 1) == 1
          and is_clutter(@lattice[row].get(column), writing, grid)
          and not clipping.is_at_tip(x, patch.y(row), scene.top(), placement) {
        return vec2(x, patch.y(row))
      }
    }
  }

  none
}

// It's for a line that meets the mirror.
fn is_clutter(landing: Vec2<F32>?, writing: Writing, grid: Grid) -> Bool {
  on_table = landing else return true
  place = grid.locate(on_table.x, on_table.y)
  not grid.is_on_paper(place) or not grid.holds(place) and writing.inks(place, grid)
}

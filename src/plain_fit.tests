// The plain way to fit a picture, which tries every placement in turn. Tests compare the fast way
// with it.
import math { tau }
import vectors { Vec2, vec2 }
import ./fit { Placement }
import ./optics { Mirror, Scene, lanes }
import ./paper { Grid }
import ./picture { Picture, cell_side }

// Near a mirror's edges, the least movement of the eye breaks the picture up.
const widest_share_of_base = 0.85

// Each size that's tried is this much of the last, down to about a tenth of the first.
const shrink: F32 = 0.98
const sizes_to_try = 120
const lifts_each_way = 128

// Only the corners of cells are traced, and the ink between them can land a little further out.
const landing_allowance: F32 = 1.03

// Returns the largest placement at which all of the ink lands on the paper, if there is one.
pub fn largest(picture: Picture, mirror: Mirror, scene: Scene, grid: Grid) -> Placement? {
  probes = probes_of(picture)
  heights = lifts(mirror)
  tip = tip_to_avoid(scene, grid)
  widest = 2.0 * mirror.base_radius * widest_share_of_base
  var size = F32(min(widest / picture.width, 2.0 * reach(mirror) / picture.height))
  var last_failed = 0
  for _ in 0..sizes_to_try {
    var fitting = List<F32>()
    for lift in heights {
      if find_failing(probes, last_failed, Placement { size, lift }, scene, grid) is some(failed) {
        last_failed = failed
      } else if not (tip is some(v) and has_ink_near(picture, vec2(0.0, (v - lift) / size))) {
        fitting.push(lift)
      }
    }

    if not fitting.is_empty() { return Placement { size, lift: fitting[fitting.size / 2] } }
    size *= shrink
  }

  none
}

// Returns the placement of this size at which the most ink lands on the paper.
pub fn at_size(size: F32, picture: Picture, mirror: Mirror, scene: Scene, grid: Grid) -> Placement {
  probes = probes_of(picture)
  var best = List<F32>(), most = 0
  for lift in lifts(mirror) {
    count = probes.sum(batch => batch.count_on_paper(Placement { size, lift }, scene, grid))
    if count > most { best.clear() }
    if count >= most { best.push(lift) }
    most = max(most, count)
  }

  Placement { size, lift: best[best.size / 2] }
}

// A cone's tip spreads over a whole ring, and the corners of the cells near it sample too little of
// that. So the ring is traced by itself. This returns the tip's v if some of it misses the paper.
fn tip_to_avoid(scene: Scene, grid: Grid) -> F32? {
  tip = try scene.top()
  ring = List.filled_by(2 * lanes, i => {
    angle = tau * F64(i) / F64(2 * lanes)
    vec2(angle.cos(), angle.sin()).to_f32()
  })

  around_tip = Placement { size: 0.02, lift: tip }
  if find_failing(in_batches(ring), 0, around_tip, scene, grid) is none { none } else { tip }
}

fn has_ink_near(picture: Picture, point: Vec2<F32>) -> Bool {
  picture.cells.any(cell => (cell.corner - point).length() < 4.0 * cell_side)
}

// No part of the mirror is further than this from its middle.
fn reach(mirror: Mirror) -> F64 {
  max(mirror.base_radius, mirror.top_radius).hypot(mirror.height / 2.0)
}

fn lifts(mirror: Mirror) -> List<F32> {
  step = reach(mirror) / F64(lifts_each_way)
  List.filled_by(2 * lifts_each_way + 1, i => F32(F64(i - lifts_each_way) * step))
}

// Points of the picture that are traced together, to see whether a placement fits.
data Probes { xs: [F32; lanes], ys: [F32; lanes] }

// The corners of every cell. They're set a little wide, so that none is exactly on a cone's tip.
const corners: [Vec2<F32>; 4] = [
  vec2(-0.01, -0.01),
  vec2(1.01, -0.01),
  vec2(-0.01, 1.01),
  vec2(1.01, 1.01),
]

fn probes_of(picture: Picture) -> List<Probes> {
  points =
    picture.cells.flat_map(cell => corners.map(corner => cell.corner + corner.scale(cell_side)))
  in_batches(points)
}

fn in_batches(points: [Vec2<F32>]) -> List<Probes> {
  points.chunks(lanes).map(batch => {
    var probes = Probes { xs: [0.0; lanes], ys: [0.0; lanes] }
    for lane in 0..lanes {
      point = batch[lane % batch.size]  // A short batch repeats its points.
      (probes.xs[lane], probes.ys[lane]) = (point.x, point.y)
    }

    probes
  })
}

simd fn Probes.count_on_paper(self, placement: Placement, scene: Scene, grid: Grid) -> Int {
  landings = placement.trace(scene, @xs, @ys)
  var count: u32 = 0
  for lane in 0..lanes {
    place = grid.locate(landings.x[lane] * landing_allowance, landings.y[lane] * landing_allowance)
    count += if (landings.landed[lane] != 0) & grid.holds(place) { 1 } else { 0 }
  }

  count
}

// The search begins at `start`, because probes that failed one placement usually fail the next.
fn find_failing(
  probes: [Probes],
  start: Int,
  placement: Placement,
  scene: Scene,
  grid: Grid,
) -> Int? {
  for i in 0..probes.size {
    at = (start + i) % probes.size
    if probes[at].count_on_paper(placement, scene, grid) < lanes { return at }
  }

  none
}

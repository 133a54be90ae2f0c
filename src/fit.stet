// Chooses how large the picture looks in the mirror, and how high up.
import masks
import math { tau }
import parallel
import vectors { Vec2, vec2 }
import ./floats { Row, each_lane, zeros }
import ./optics { Eye, Hits, Landings, Mirror, Scene, lanes }
import ./paper { Grid }
import ./picture { Picture, cell_side }

// Where the picture's square is on the picture plane: its side, and the v of its middle, in mm.
pub data Placement { size: F32, lift: F32 }

// Where the plain version lands the line through a point of the picture.
pub spec fn Placement.trace_one(self, scene: Scene, x: F32, y: F32) -> Vec2<F32>? {
  opaque

  scene.trace_one(x * @size, y * @size + @lift)
}

pub inline fn Placement.trace(self, scene: Scene, xs: Row, ys: Row) -> Landings {
  claim every lane in 0..lanes {
    identical(result.get(lane), @trace_one(scene, xs[lane], ys[lane]))
  }

  scene.bounce(@strike(scene, xs, ys))
}

// The first half of `trace`.
pub inline fn Placement.strike(self, scene: Scene, xs: Row, ys: Row) -> Hits {
  claim every lane in 0..lanes {
    identical(scene.bounce(result).get(lane), @trace_one(scene, xs[lane], ys[lane]))
  }

  var us = xs, vs = ys
  for lane in 0..lanes {
    (us[lane], vs[lane]) = (xs[lane] * @size, ys[lane] * @size + @lift)
  }

  scene.strike(us, vs)
}

// How far apart rounding may set two lines through a rectangle of the picture, in its units.
pub fn Placement.slip(self, scene: Scene, low: Vec2<F32>, high: Vec2<F32>) -> Vec2<F32> {
  furthest = vec2(max(-low.x, high.x), max(-low.y, high.y))
  v = max(-(low.y * @size + @lift), high.y * @size + @lift)
  leaving = scene.slip(furthest.x * @size, v) + vec2(0.0, v)
  (furthest.times(vec2(1.0, 2.0)) + leaving.scale(1.0 / @size)).scale(F32.epsilon())
}

// Near a mirror's edges, the least movement of the eye breaks the picture up.
const widest_share_of_base = 0.85

// Each size that's tried is this much of the last, down to about a tenth of the first.
const shrink: F32 = 0.98
const sizes_to_try = 120
const lifts_each_way = 128

// Only the corners of cells are traced, and the ink between them can land a little further out.
const landing_allowance: F32 = 1.03

// A picture looks squashed by 1% if its lift is this share of the plane's distance from the eye.
const most_slant: F32 = 0.14

// Places a picture, as large as fits if there's no `size`. If that's where the plane is seen at a
// slant, as at the foot of a tall mirror, it's placed again on a plane that's turned to face it.
pub fn place(
  size: F64?,
  picture: Picture,
  mirror: Mirror,
  eye: Eye,
  grid: Grid,
) -> (Scene, Placement)? {
  scene = Scene(mirror, eye)
  first = try place_on(scene, size, picture, mirror, grid, F64.infinity())
  most_lift = most_slant * scene.range()
  if first.lift.abs() <= most_lift { return (scene, first) }
  turned = scene.turned_to(first.lift)
  (turned, try place_on(turned, size, picture, mirror, grid, most_lift))
}

fn place_on(
  scene: Scene,
  size: F64?,
  picture: Picture,
  mirror: Mirror,
  grid: Grid,
  most_lift: F64,
) -> Placement? {
  match size {
    some(side) => at_size(F32(side), picture, mirror, scene, grid, most_lift)
    none => largest(picture, mirror, scene, grid, most_lift)
  }
}

// Returns the largest placement at which all of the ink lands on the paper, if there is one.
pub fn largest(
  picture: Picture,
  mirror: Mirror,
  scene: Scene,
  grid: Grid,
  most_lift: F64 = F64.infinity(),
) -> Placement? {
  search = Search {
    probes: probes_of(picture),
    tip: tip_to_avoid(scene, grid),
    near_axis: corners_near_axis(picture),
    scene,
    grid,
  }

  heights = lifts(min(reach(mirror), most_lift))
  widest = 2.0 * mirror.base_radius * widest_share_of_base
  var size = F32(min(widest / picture.width, 2.0 * reach(mirror) / picture.height))
  var culprits = List<Vec2<F32>>()
  for _ in 0..sizes_to_try {
    fitting = search.fitting_lifts(size, heights, edit culprits)
    if not fitting.is_empty() { return Placement { size, lift: fitting[fitting.size / 2] } }
    size *= shrink
  }

  none
}

data Search {
  probes: List<Probes>,
  tip: F32?,
  near_axis: List<Vec2<F32>>,
  scene: Scene,
  grid: Grid,
}

// `culprits` are the probes that have failed before. They usually rule out nearly every lift, which
// saves trying the other probes there.
fn Search.fitting_lifts(
  self,
  size: F32,
  take heights: List<F32>,
  edit culprits: List<Vec2<F32>>,
) -> List<F32> {
  for culprit in reverse culprits { @keep_landing(culprit, size, edit heights) }
  if @tip is some(v) {
    heights.retain(lift => not has_ink_near(@near_axis, (v - lift) / size))
  }

  while not heights.is_empty() {
    culprit = @find_failing(Placement { size, lift: heights[heights.size / 2] }) else break
    culprits.push(culprit)
    @keep_landing(culprit, size, edit heights)
  }

  failures = parallel.map(heights, lift => @find_failing(Placement { size, lift }))
  var fitting = List<F32>()
  for i, lift in heights {
    if failures[i] is none { fitting.push(lift) }
  }

  fitting
}

// Keeps the lifts at which one point of the picture lands on the paper. It tries a lift in each
// lane.
simd fn Search.keep_landing(self, point: Vec2<F32>, size: F32, edit heights: List<F32>) {
  count = heights.size
  heights.grow_to(count.round_up(lanes), 0.0)
  var kept = 0
  for first in 0..count by lanes {
    batch = heights[first..first + lanes]
    var vs = zeros
    for lane in 0..lanes { vs[lane] = point.y * size + batch[lane] }
    landed = on_paper(@scene.trace([point.x * size; lanes], vs), @grid)
    each_lane(landed & ((u64(1) << min(count - first, lanes)) - 1), lane => {
      heights[kept] = heights[first + lane]
      kept += 1
    })
  }

  heights.truncate(kept)
}

fn Search.find_failing(self, placement: Placement) -> Vec2<F32>? {
  first_failing(@probes, placement, @scene, @grid)
}

// Returns the placement of this size at which the most ink lands on the paper.
pub fn at_size(
  size: F32,
  picture: Picture,
  mirror: Mirror,
  scene: Scene,
  grid: Grid,
  most_lift: F64 = F64.infinity(),
) -> Placement {
  probes = probes_of(picture)
  heights = lifts(min(reach(mirror), most_lift))
  counts =
    parallel.map(heights, lift => count_on_paper(probes, Placement { size, lift }, scene, grid))
  var best = List<F32>(), most = 0
  for i, lift in heights {
    count = counts[i]
    if count > most { best.clear() }
    if count >= most { best.push(lift) }
    most = max(most, count)
  }

  Placement { size, lift: best[best.size / 2] }
}

// A cone's tip spreads over a whole ring, and the corners of the cells near it sample too little of
// that. So the ring is traced by itself. This returns the tip's v if some of it misses the paper.
fn tip_to_avoid(scene: Scene, grid: Grid) -> F32? {
  tip = try scene.top()
  ring = List.filled_by(2 * lanes, i => {
    angle = tau * F64(i) / F64(2 * lanes)
    vec2(angle.cos(), angle.sin()).to_f32()
  })

  around_tip = Placement { size: 0.02, lift: tip }
  if first_failing(in_batches(ring.size, i => ring[i]), around_tip, scene, grid) is none {
    none
  } else {
    tip
  }
}

// Returns the cell's corner that's nearest to x = 0 in each row of cells.
fn corners_near_axis(picture: Picture) -> List<Vec2<F32>> {
  picture.cells
    .chunks_by(cell => cell.corner.y)
    .filter_map(row => row.min_by(cell => cell.corner.x.abs())?.corner)
}

// Whether there's ink near the point (0, y).
fn has_ink_near(near_axis: [Vec2<F32>], y: F32) -> Bool {
  near_axis.any(corner => {
    (corner.y - y).abs() < 5.0 * cell_side and (corner - vec2(0.0, y)).length() < 4.0 * cell_side
  })
}

// No part of the mirror is further than this from its middle.
fn reach(mirror: Mirror) -> F64 {
  max(mirror.base_radius, mirror.top_radius).hypot(mirror.height / 2.0)
}

fn lifts(furthest: F64) -> List<F32> {
  step = furthest / F64(lifts_each_way)
  List.filled_by(2 * lifts_each_way + 1, i => F32(F64(i - lifts_each_way) * step))
}

// Points of the picture that are traced together, to see whether a placement fits.
data Probes { xs: [F32; lanes], ys: [F32; lanes] }

// The corners of every cell. They're set a little wide, so that none is exactly on a cone's tip.
const corners: [Vec2<F32>; 4] = [
  vec2(-0.01, -0.01),
  vec2(1.01, -0.01),
  vec2(-0.01, 1.01),
  vec2(1.01, 1.01),
]

fn probes_of(picture: Picture) -> List<Probes> {
  in_batches(
    4 * picture.cells.size,
    i => picture.cells[i / 4].corner + corners[i % 4].scale(cell_side),
  )
}

inline fn in_batches(count: Int, point: fn(Int) -> Vec2<F32>) -> List<Probes> {
  List.filled_by(count.ceil_div(lanes), batch => {
    var probes = Probes { xs: zeros, ys: zeros }
    left = count - batch * lanes
    for lane in 0..lanes {
      // A short batch repeats its points.
      Vec2 { x, y } = point(batch * lanes + if lane < left { lane } else { lane % left })
      (probes.xs[lane], probes.ys[lane]) = (x, y)
    }

    probes
  })
}

inline fn on_paper(landings: Landings, grid: Grid) -> u16 {
  masks.bitmask_x16(lane => {
    place = grid.locate(landings.x[lane] * landing_allowance, landings.y[lane] * landing_allowance)
    (landings.landed[lane] != 0) & grid.holds(place)
  })
}

simd fn count_on_paper(probes: [Probes], placement: Placement, scene: Scene, grid: Grid) -> Int {
  var count = 0
  for batch in probes {
    count += on_paper(placement.trace(scene, batch.xs, batch.ys), grid).count_ones()
  }

  count
}

// Returns a probe that doesn't land on the paper. It looks from both ends inward, because the top
// and the bottom of a picture are the likeliest to miss.
simd fn first_failing(
  probes: [Probes],
  placement: Placement,
  scene: Scene,
  grid: Grid,
) -> Vec2<F32>? {
  for i in 0..probes.size {
    batch = probes[if i % 2 == 0 { i / 2 } else { probes.size - 1 - i / 2 }]
    failing = ~on_paper(placement.trace(scene, batch.xs, batch.ys), grid)
    if failing != 0 {
      lane = masks.first_set_bit(failing)
      return vec2(batch.xs[lane], batch.ys[lane])
    }
  }

  none
}

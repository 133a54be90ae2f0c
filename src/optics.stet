// Follows a sight line from the eye to the mirror, and from there to the table.
//
// Lengths are in millimetres. The origin is on the table, under the middle of the mirror. x runs to
// the viewer's right, y away from the viewer, and z up.
import vectors { Vec2, Vec3, vec2, vec3 }

// A cylinder, a cone or a tapered cup, standing on the table. Only its side reflects.
pub data Mirror { base_radius: F64, top_radius: F64, height: F64 }

// `distance` is measured along the table from the mirror's axis, and `height` up from the table.
pub data Eye { distance: F64, height: F64 }

// How much the radius grows for each millimetre of height.
fn Mirror.flare(self) -> F64 { (@top_radius - @base_radius) / @height }

// Rounding sends lines astray from an eye that all but touches the mirror, so it counts as inside.
const eye_clearance = 1.0

pub fn Mirror.encloses(self, eye: Eye) -> Bool {
  radius = @base_radius + @flare() * min(eye.height, @height)
  eye.height <= @height + eye_clearance and eye.distance <= radius + eye_clearance
}

// The mirror without any part that's too high to show the table. A line that rises from the eye
// only comes down again if the side leans out, which turns it by at most twice the lean.
pub fn Mirror.useful_part(self, eye: Eye) -> Mirror {
  lean = max(@flare(), 0.0)
  if lean >= 1.0 { return self }
  height = eye.height + (eye.distance + @top_radius) * (2.0 * lean.atan()).tan()
  if height >= @height { return self }
  Mirror { ..self, top_radius: @base_radius + @flare() * height, height }
}

// The mirror and the eye, in the form that tracing needs.
//
// A sight line is named by the point (u, v) where it crosses the picture plane. That plane faces
// the eye squarely at `middle`, so what's drawn near there is seen undistorted. From `middle`, u
// runs to the viewer's right, and v runs up.
pub type Scene {
  base_radius: F32,
  flare: F32,
  height: F32,
  eye: Vec3<F32>,
  pub readonly middle: Vec3<F32>,
  up: Vec3<F32>,
}

// Its plane goes through the middle of the mirror.
pub fn Scene.new(mirror: Mirror, eye: Eye) -> Scene {
  require not mirror.encloses(eye)

  rise = eye.height - mirror.height / 2.0
  range = eye.distance.hypot(rise)
  Scene {
    base_radius: F32(mirror.base_radius),
    flare: F32(mirror.flare()),
    height: F32(mirror.height),
    eye: vec3(0.0, -eye.distance, eye.height).to_f32(),
    middle: vec3(0.0, 0.0, mirror.height / 2.0).to_f32(),
    up: vec3(0.0, rise / range, eye.distance / range).to_f32(),
  }
}

// How far the plane is from the eye.
pub fn Scene.range(self) -> F32 { (@eye.y - @middle.y).hypot(@eye.z - @middle.z) }

// Swings the plane about the eye, until its middle is on the sight line that was (0, v).
pub fn Scene.turned_to(self, v: F32) -> Scene {
  eye = @eye.to_f64()
  toward = @middle.to_f64() + @up.to_f64().scale(F64(v)) - eye
  ahead = toward.normalize() else panic("the eye isn't on the plane")
  Scene {
    ..self,
    middle: (eye + ahead.scale(F64(@range()))).to_f32(),
    up: vec3(0.0, -ahead.z, ahead.y).to_f32(),
  }
}

// The v at which the middle of the mirror's top is seen, or none if that's behind the eye.
pub fn Scene.top(self) -> F32? {
  (y, z) = (-@middle.y, @height - @middle.z)
  range = @range()
  depth = range + y * @up.z - z * @up.y
  if depth > 0.0 { (y * @up.y + z * @up.z) * range / depth } else { none }
}

// How far apart rounding may set two lines near (u, v) as they leave the picture plane, in units of
// an F32's precision. Where the plane is level, as over a cone, v has no part in their height.
pub fn Scene.slip(self, u: F32, v: F32) -> Vec2<F32> {
  vec2(u.abs(), 2.0 * (v.abs() + @middle.abs().dot(@up.abs())))
}

// The plain version. Returns where one sight line meets the table after it has bounced, or none if
// it misses the mirror or doesn't come down.
pub fn Scene.trace_one(self, u: F32, v: F32) -> Vec2<F32>? {
  // The line is p + t d, with the eye at t = -1. Starting from the picture, which is close to the
  // mirror, keeps more digits than starting from the eye.
  p = vec3(u, v * @up.y + @middle.y, v * @up.z + @middle.z)
  d = vec3(p.x, p.y - @eye.y, p.z - @eye.z)

  // It's on the mirror's surface where a t² + 2 b t + c = 0.
  radius = @base_radius + @flare * p.z
  growth = @flare * d.z
  a = d.x * d.x + d.y * d.y - growth * growth
  b = p.x * d.x + p.y * d.y - radius * growth
  c = p.x * p.x + p.y * p.y - radius * radius

  // The discriminant is b² - a c, rearranged so that it keeps its digits near a cone's tip.
  reach_x = radius * d.x - growth * p.x
  reach_y = radius * d.y - growth * p.y
  skew = p.x * d.y - p.y * d.x
  discriminant = reach_x * reach_x + reach_y * reach_y - skew * skew
  if not (discriminant > 0.0) { return none }

  // This is the root at which the line goes in, in whichever form doesn't cancel.
  root = discriminant.sqrt()
  t = if b < 0.0 { c / (root - b) } else { -(root + b) / a }
  hit = vec3(p.x + t * d.x, p.y + t * d.y, p.z + t * d.z)
  if not (t > -1.0 and 0.0 <= hit.z <= @height) { return none }

  across_squared = hit.x * hit.x + hit.y * hit.y
  normal = vec3(hit.x, hit.y, -@flare * across_squared.sqrt())
  along_normal = d.x * normal.x + d.y * normal.y + d.z * normal.z
  push = 2.0 * along_normal / (across_squared + normal.z * normal.z)
  bounced = vec3(d.x - push * normal.x, d.y - push * normal.y, d.z - push * normal.z)
  if not (bounced.z < 0.0) { return none }

  fall = hit.z / bounced.z
  vec2(hit.x - fall * bounced.x, hit.y - fall * bounced.y)
}

// How many sight lines are traced side by side.
pub const lanes = 16

// Where each lane's line met the table. x and y mean nothing in a lane whose `landed` is 0.
pub data Landings { x: [F32; lanes], y: [F32; lanes], landed: [u32; lanes] }

pub fn Landings.none_landed() -> Landings {
  Landings { x: [0.0; lanes], y: [0.0; lanes], landed: [0; lanes] }
}

pub fn Landings.get(self, lane: Int) -> Vec2<F32>? {
  require 0 <= lane < lanes

  if @landed[lane] == 0 { none } else { vec2(@x[lane], @y[lane]) }
}

// Traces a line in each lane. It does `trace_one`'s arithmetic in the same order, but works every
// line through to the end, and only then asks which of them landed.
pub inline fn Scene.trace(self, us: [F32; lanes], vs: [F32; lanes]) -> Landings {
  claim every lane in 0..lanes { identical(result.get(lane), @trace_one(us[lane], vs[lane])) }

  @bounce(@strike(us, vs))
}

// Lines that are halfway traced: where each meets the mirror's surface, and its direction there.
pub type Hits {
  x: [F32; lanes] = [0.0; lanes],
  y: [F32; lanes] = [0.0; lanes],
  z: [F32; lanes] = [0.0; lanes],
  dx: [F32; lanes] = [0.0; lanes],
  dy: [F32; lanes] = [0.0; lanes],
  dz: [F32; lanes] = [0.0; lanes],
  entered: [u32; lanes] = [0; lanes],
}

pub fn Hits.new() -> Hits { Hits {} }

// Whether a lane's line meets the side of a mirror that's this high, wherever it goes next.
pub inline fn Hits.is_on_side(self, lane: Int, height: F32) -> Bool {
  require 0 <= lane < lanes

  (@entered[lane] != 0) & (0.0 <= @z[lane]) & (@z[lane] <= height)
}

// Whether these hits, once they've bounced, land where the plain version lands these lines.
pub spec fn Scene.leads_to(self, hits: Hits, us: [F32; lanes], vs: [F32; lanes]) -> Bool {
  every lane in 0..lanes {
    identical(@bounce(hits).get(lane), @trace_one(us[lane], vs[lane]))
  }
}

// The first half of `trace`. Each half is one long chain of divisions and roots. A processor
// overlaps more of those chains if many rows go through the first half before any goes through the
// second.
pub inline fn Scene.strike(self, us: [F32; lanes], vs: [F32; lanes]) -> Hits {
  claim @leads_to(result, us, vs)

  var hits = Hits {}
  for lane in 0..lanes {
    px = us[lane]
    py = vs[lane] * @up.y + @middle.y
    pz = vs[lane] * @up.z + @middle.z
    (dx, dy, dz) = (px, py - @eye.y, pz - @eye.z)

    radius = @base_radius + @flare * pz
    growth = @flare * dz
    a = dx * dx + dy * dy - growth * growth
    b = px * dx + py * dy - radius * growth
    c = px * px + py * py - radius * radius
    reach_x = radius * dx - growth * px
    reach_y = radius * dy - growth * py
    skew = px * dy - py * dx
    discriminant = reach_x * reach_x + reach_y * reach_y - skew * skew

    root = discriminant.sqrt()
    t = (if b < 0.0 { c } else { -(root + b) }) / (if b < 0.0 { root - b } else { a })
    (hits.x[lane], hits.y[lane], hits.z[lane]) = (px + t * dx, py + t * dy, pz + t * dz)
    (hits.dx[lane], hits.dy[lane], hits.dz[lane]) = (dx, dy, dz)
    hits.entered[lane] = if (discriminant > 0.0) & (t > -1.0) { 1 } else { 0 }
  }

  hits
}

// The second half of `trace`.
pub inline fn Scene.bounce(self, hits: Hits) -> Landings {
  var landings = Landings.none_landed()
  for lane in 0..lanes {
    (hit_x, hit_y, hit_z) = (hits.x[lane], hits.y[lane], hits.z[lane])
    (dx, dy, dz) = (hits.dx[lane], hits.dy[lane], hits.dz[lane])
    across_squared = hit_x * hit_x + hit_y * hit_y
    normal_z = -@flare * across_squared.sqrt()
    along_normal = dx * hit_x + dy * hit_y + dz * normal_z
    push = 2.0 * along_normal / (across_squared + normal_z * normal_z)
    bounced_z = dz - push * normal_z
    fall = hit_z / bounced_z

    hits_mirror = (hits.entered[lane] != 0) & (0.0 <= hit_z) & (hit_z <= @height)
    landings.x[lane] = hit_x - fall * (dx - push * hit_x)
    landings.y[lane] = hit_y - fall * (dy - push * hit_y)
    landings.landed[lane] = if hits_mirror & (bounced_z < 0.0) { 1 } else { 0 }
  }

  landings
}

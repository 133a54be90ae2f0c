// A slow model of the optics, for tests. It shares no formula with the program: it finds the mirror
// by searching along the line, and the mirror's slope from two of its tangents.
import vectors { Vec2, Vec3, vec2, vec3 }
import /src/optics { Eye, Mirror }

pub table Example    | mirror: Mirror | eye: Eye {
  mug                | Mirror { base_radius: 40.0, top_radius: 40.0, height: 95.0 } | Eye { distance: 300.0, height: 350.0 }
  mug_from_low_down  | Mirror { base_radius: 40.0, top_radius: 40.0, height: 95.0 } | Eye { distance: 200.0, height: 80.0 }
  cone_from_above    | Mirror { base_radius: 30.0, top_radius: 0.0, height: 60.0 } | Eye { distance: 0.0, height: 350.0 }
  cone_from_the_side | Mirror { base_radius: 30.0, top_radius: 0.0, height: 90.0 } | Eye { distance: 200.0, height: 400.0 }
  flared_cup         | Mirror { base_radius: 28.0, top_radius: 42.0, height: 90.0 } | Eye { distance: 350.0, height: 250.0 }
  narrowing_cup      | Mirror { base_radius: 45.0, top_radius: 35.0, height: 80.0 } | Eye { distance: 250.0, height: 400.0 }
}

fn radius_at(mirror: Mirror, z: F64) -> F64 {
  share = z / mirror.height
  mirror.base_radius * (1.0 - share) + mirror.top_radius * share
}

fn beyond_side(mirror: Mirror, point: Vec3<F64>) -> F64 {
  point.xy().length() - radius_at(mirror, point.z)
}

// This is negative inside the solid, and convex along any line.
fn beyond_solid(mirror: Mirror, point: Vec3<F64>) -> F64 {
  max(beyond_side(mirror, point), max(-point.z, point.z - mirror.height))
}

fn first_contact(mirror: Mirror, from: Vec3<F64>, direction: Vec3<F64>) -> Vec3<F64>? {
  var near = 0.0, deepest = 20_000.0
  for _ in 0..60 {
    third = (deepest - near) / 3.0
    first = beyond_solid(mirror, from + direction.scale(near + third))
    second = beyond_solid(mirror, from + direction.scale(deepest - third))
    if first < second { deepest -= third } else { near += third }
  }

  if beyond_solid(mirror, from + direction.scale(deepest)) >= 0.0 { return none }
  var outside = 0.0, inside = deepest
  for _ in 0..50 {
    middle = (outside + inside) / 2.0
    if beyond_solid(mirror, from + direction.scale(middle)) < 0.0 {
      inside = middle
    } else {
      outside = middle
    }
  }

  from + direction.scale(inside)
}

fn place_of(eye: Eye) -> Vec3<F64> { vec3(0.0, -eye.distance, eye.height) }

// The way from the eye to (u, v), on the plane that faces it squarely at `middle`.
pub fn sight_line(eye: Eye, middle: Vec3<F64>, u: F64, v: F64) -> Vec3<F64> {
  (ahead, right) = (middle - place_of(eye), vec3(1.0, 0.0, 0.0))
  up = right.cross(ahead).normalize() else panic("the eye isn't on the plane")
  (ahead + right.scale(u) + up.scale(v)).normalize() else panic("the eye isn't on the plane")
}

// What the eye sees behind (u, v), on the plane that faces it at the mirror's middle.
pub fn seen_at(mirror: Mirror, eye: Eye, u: F64, v: F64) -> Vec2<F64>? {
  seen_along(mirror, eye, sight_line(eye, vec3(0.0, 0.0, mirror.height / 2.0), u, v))
}

// Returns the place on the mirror's side that the eye looks at. `direction` has a length of 1.
pub fn hit_along(mirror: Mirror, eye: Eye, direction: Vec3<F64>) -> Vec3<F64>? {
  hit = try first_contact(mirror, place_of(eye), direction)
  if beyond_side(mirror, hit) < -1e-7 { return none }  // It went in through the top.
  hit
}

// Returns the place on the table that the eye sees there.
pub fn seen_along(mirror: Mirror, eye: Eye, direction: Vec3<F64>) -> Vec2<F64>? {
  hit = try hit_along(mirror, eye, direction)
  outward = try hit.xy().normalize()
  around = vec3(-outward.y, outward.x, 0.0)
  slant =
    try Vec3.of(outward.scale(mirror.top_radius - mirror.base_radius), mirror.height).normalize()

  // A mirror keeps the part of a direction that lies along it, and reverses the rest.
  kept = around.scale(direction.dot(around)) + slant.scale(direction.dot(slant))
  bounced = kept - (direction - kept)
  if bounced.z >= 0.0 { return none }
  (hit + bounced.scale(-hit.z / bounced.z)).xy()
}

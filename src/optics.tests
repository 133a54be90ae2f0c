import random
import /test/model { Example }
import /test/generate

const mug = Mirror { base_radius: 40.0, top_radius: 40.0, height: 100.0 }

fn lands_near(scene: Scene, u: F32, v: F32, x: F32, y: F32) -> Bool {
  scene.trace_one(u, v) is some(landing) and (landing - vec2(x, y)).length() < 0.01
}

test "a line that comes down at 45 degrees leaves a cylinder at 45 degrees" {
  // It's aimed at the axis 50 up, so it hits the wall 90 up, and lands 90 in front of the wall.
  scene = Scene(mug, Eye { distance: 300.0, height: 350.0 })
  expect lands_near(scene, 0.0, 0.0, 0.0, -130.0)
}

test "a cone seen from far above turns the picture inside out" {
  // Its side is 30 degrees from upright, so lines leave at 60 degrees, and fall 1 in √3.
  cone = Mirror { base_radius: 30.0, top_radius: 0.0, height: 30.0 * F64(3).sqrt() }
  scene = Scene(cone, Eye { distance: 0.0, height: 1e7 })
  expect lands_near(scene, 10.0, 0.0, 70.0, 0.0)
  expect lands_near(scene, 0.0, 20.0, 0.0, 50.0)
}

test "lines that miss the mirror don't land" {
  scene = Scene(mug, Eye { distance: 300.0, height: 350.0 })
  expect scene.trace_one(45.0, 0.0) is none   // beside it
  expect scene.trace_one(0.0, 30.0) is none   // into its mouth
  expect scene.trace_one(0.0, 90.0) is none   // over it
  expect scene.trace_one(0.0, -80.0) is none  // onto the table in front of it
  expect Scene(mug, Eye { distance: 0.0, height: 350.0 }).trace_one(5.0, 5.0) is none
}

test "lines that bounce level or upward don't land" {
  scene = Scene(mug, Eye { distance: 300.0, height: 50.0 })
  expect scene.trace_one(0.0, 0.0) is none
  expect scene.trace_one(0.0, 10.0) is none
  expect scene.trace_one(0.0, -10.0) is not none

  squat_cone = Mirror { base_radius: 50.0, top_radius: 0.0, height: 30.0 }
  expect Scene(squat_cone, Eye { distance: 0.0, height: 350.0 }).trace_one(10.0, 0.0) is none
}

test "lines land where the model sees, and never under the mirror" {
  example = each(Example.all)
  scene = Scene(example.mirror, example.eye)
  var landed = 0
  for row in -15..=15 {
    for column in -10..=10 {
      u = F32(column) * 4.3 + 0.1
      v = F32(row) * 4.7 + 0.2
      landing = scene.trace_one(u, v)
      expected = model.seen_at(example.mirror, example.eye, F64(u), F64(v))
      expect (landing is none) == (expected is none)
      if landing is some(found) and expected is some(wanted) {
        // A hundredth of a millimetre on any mat, and in proportion for a line that's nearly level.
        expect (found.to_f64() - wanted).length()
          <= 0.01 * max(1.0, wanted.length() / 500.0).powi(2)
        expect F64(found.length()) >= example.mirror.base_radius
        landed += 1
      }
    }
  }

  expect landed > 50
}

// No paper reaches this far from the mirror's axis.
const beyond_any_paper = 710.0

// Returns whether the line lands within reach of a mat, and so was compared.
fn expect_as_model(mirror: Mirror, eye: Eye, u: F32, v: F32) -> Bool {
  found = Scene(mirror, eye).trace_one(u, v).map(landing => landing.to_f64())
  is_in_reach = found is some(landing) and landing.length() < beyond_any_paper

  // It may land where the model sees a line that's this near it in the picture. At a mirror's edge,
  // that can be the difference between a hit and a miss.
  slack = 0.002 + 1e-5 * F64(u.hypot(v))
  seen = [(0.0, 0.0), (-1.0, -1.0), (-1.0, 1.0), (1.0, -1.0), (1.0, 1.0)].filter_map(((x, y)) => {
    model.seen_at(mirror, eye, F64(u) + x * slack, F64(v) + y * slack)
  })

  if seen.is_empty() { expect found is none }
  if seen.size < 5 { return false }
  if not (is_in_reach or seen[0].length() < beyond_any_paper) { return false }
  spread = seen.map(place => (place - seen[0]).length()).max() else 0.0
  expect found is some(place) and (place - seen[0]).length() <= spread + 0.01
  true
}

// Tries lines all over one mirror, and beside it. Returns how many of them landed.
fn expect_mirror_as_model(seed: Int) -> Int {
  var rng = random.new(seed), landed = 0
  (mirror, eye) = generate.mirror_and_eye(edit rng)
  for _ in 0..40 {
    radius = 1.2 * if rng.chance(0.5) { mirror.base_radius } else { mirror.top_radius + 1.0 }
    reach = if rng.chance(0.5) { radius } else { radius.hypot(mirror.height * 0.6) }
    (u, v) =
      (generate.between(edit rng, -radius, radius), generate.between(edit rng, -reach, reach))
    landed += Int(expect_as_model(mirror, eye, F32(u), F32(v)))
  }

  landed
}

test "lines land where the model sees, for any measurements that the options allow" (seed: u32) {
  _ = expect_mirror_as_model(seed)
}

test "so they do in 300 fixed mirrors, where plenty of them land" {
  set_time_limit(120s)
  var landed = 0
  for seed in 0..300 { landed += expect_mirror_as_model(seed) }
  expect landed > 1500
}

test "each lane lands exactly where the plain version does" (example: Example, u: i8, v: i8) {
  scene = Scene(example.mirror, example.eye)
  var us = [F32(0); lanes], vs = [F32(0); lanes]
  for lane in 0..lanes {
    us[lane] = F32(u % 40) + F32(lane) * 1.7 - 12.0
    vs[lane] = F32(v % 50) - F32(lane) * 0.9
  }

  landings = scene.trace(us, vs)
  for lane in 0..lanes {
    expect landings.get(lane) == scene.trace_one(us[lane], vs[lane])
  }
}

test "a line through a cone's tip, or with no direction, doesn't land or disturb its neighbours" {
  scene = Scene(Example.cone_from_above.mirror, Example.cone_from_above.eye)
  var us = [F32(10); lanes]
  (us[3], us[4], us[5]) = (0.0, F32.nan(), F32.infinity())
  landings = scene.trace(us, [0.0; lanes])
  expect scene.trace_one(10.0, 0.0) is not none
  for lane in 0..lanes {
    expect landings.get(lane) == if lane is 3..=5 { none } else { scene.trace_one(10.0, 0.0) }
  }
}

test "a cone's side ends where its top is seen, however the plane is turned" {
  facing = Scene(
    Mirror { base_radius: 30.0, top_radius: 0.0, height: 90.0 },
    Eye { distance: 200.0, height: 400.0 },
  )
  scene = each(facing, facing.turned_to(-90.0), facing.turned_to(70.0))
  top = scene.top() else panic("it's in front of the eye")
  expect scene.trace_one(0.0, top - 0.01) is not none and scene.trace_one(0.0, top + 0.01) is none
}

test "the useful part of a mirror shows all of the table that the whole one does" (seed: u32) {
  var rng = random.new(seed)
  (mirror, eye) = generate.mirror_and_eye(edit rng)
  for _ in 0..20 {
    z = mirror.height * rng.float()
    x = (mirror.base_radius + mirror.flare() * z) * rng.float()
    direction = vec3(x, eye.distance, z - eye.height).normalize_or_zero()
    if model.seen_along(mirror, eye, direction) is not none {
      expect model.seen_along(mirror.useful_part(eye), eye, direction) is not none
    }
  }
}

import random
import /test/generate { between }

// The proofs take these two at their word, when a block or a piece is judged from its middle.
test "`fills` and `may_touch` never contradict `covers`" (seed: u32) {
  var rng = random.new(seed)
  from = vec2(between(edit rng, -0.5, 0.5), between(edit rng, -0.5, 0.5))
  to = from.mix(vec2(between(edit rng, -0.5, 0.5), -from.y), [0.0, 0.001, 0.05, 1.0][rng.below(4)])
  radius = max(rng.float().powi(4) / 2.0, 1.0 / 800.0)
  mark = Mark.of(Stroke { from, to, radius })
  for _ in 0..50 {
    // A rectangle at the stroke's edge, as large as a cell or as small as a block can be.
    half = vec2(rng.float(), rng.float()).map(n => F64(10).pow(-2.0 - 4.0 * n))
    angle = if rng.chance(0.5) {
      between(edit rng, 0.0, 6.3)
    } else {
      (to.x - from.x).atan2(from.y - to.y)
    }

    edge = from.mix(to, between(edit rng, -1.0, 2.0).clamp(0.0, 1.0))
      + vec2(angle.cos(), angle.sin()).scale(radius + half.length() * between(edit rng, -2.0, 2.0))
    middle = edge.to_f32()
    is_full = mark.fills(middle.x, middle.y, half.to_f32())
    is_clear = not mark.may_touch(middle.x, middle.y, half.to_f32())
    for down in -2..=2 {
      for across in -2..=2 {
        point = (edge + half.times(vec2(F64(across), F64(down))).scale(0.5)).to_f32()
        expect if mark.covers(point.x, point.y) { not is_clear } else { not is_full }
      }
    }
  }
}

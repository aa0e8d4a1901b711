// How the long things on the desk look, such as the sticks of wax.
import shading {
  Quad, Rgb, Rgba, Vec2, Vec3, direction, exp, mix, noise, rgb, saturate, sin, smoothstep, sqrt,
  vec2,
}
import ./light { Lamp, Material }
import ./shapes { coverage, to_line }

// A rod runs from `tip` in the direction of `angle`. `lift` is its height above the desk, and
// `heat` runs from 0 to 1 as its tip catches fire.
pub data Rod {
  tip: Vec2,
  angle: F32,
  length: F32,
  radius: F32,
  material: Material,
  lift: F32 = 0,
  heat: F32 = 0,
}

pub fn Rod.end(self) -> Vec2 { @tip + direction(@angle) * @length }

pub fn Rod.is_at(self, at: Vec2) -> Bool { to_line(at, @tip, @end()) < @radius + 4 }

pub fn Rod.without_tip(self, length: F32) -> Rod {
  Rod { ..self, tip: @tip + direction(@angle) * length, length: @length - length }
}

// Moves part of the way toward another pose.
pub fn Rod.approach(edit self, goal: Rod, share: F32) {
  self = Rod {
    ..goal,
    tip: @tip.mix(goal.tip, share),
    angle: mix(@angle, goal.angle, share),
    lift: mix(@lift, goal.lift, share),
    heat: mix(@heat, goal.heat, share / 2),
  }
}

// There's room around the rod for its shadow and its flame.
pub fn Rod.quad(self) -> Quad { Quad.stroke(@tip, @end(), @radius + 22 + @lift * 2) }

// The color is premultiplied.
pub fn Rod.color_at(self, at: Vec2, lamp: Lamp, time: F32, pixel_size: F32) -> Rgba {
  blur = 1.5 + @lift * 0.3
  cast = to_line(at - lamp.shadow_offset(at) * (@lift + @radius * 0.5), @tip, @end())
  shadow = smoothstep(@radius + blur, @radius - blur, cast) * 0.7 / (1 + @lift * 0.06)

  axis = direction(@angle)
  along = min(max((at - @tip).dot(axis), 0), @length)
  from_axis = at - @tip - axis * along
  covered = coverage(from_axis.length() - @radius, pixel_size)

  // A stick was cast with flutes, which melt away near its tip.
  side = from_axis / max(@radius, from_axis.length())
  flutes = sin(side.cross(axis) * 9) * smoothstep(2, 9, along) * smoothstep(0, 2, @length - along)
  tilt = side * 0.9 + axis.perpendicular() * (flutes * 0.12)
  normal = Vec3.of(tilt, sqrt(max(1 - tilt.length_squared(), 0.02))).normalize_or_zero()
  lit = lamp.shade(@material, Vec3.of(at, @lift + @radius), normal)
    + @material.color * (@material.color + 0.1) * (0.2 + @heat * exp(-along / 6) * 3)
  (lit * covered + flame(at - @tip, time) * @heat).with_alpha(max(covered, shadow))
}

// The light of a small flame, at a point that's measured from its root.
fn flame(at: Vec2, time: F32) -> Rgb {
  rise = saturate(-at.y / 17)
  sway = (noise(vec2(time * 5, at.y * 0.1 + time * 6)) - 0.5) * rise * 7
  body = vec2((at.x - sway) / (3.6 - rise * 2.6), (at.y + 5.5) / 8.5).length_squared()
  halo = exp(-at.length() / 7) * smoothstep(24, 12, at.length())
  rgb(7, 3.2, 0.7) * exp(-body * body * 1.5 - body) + rgb(0.9, 0.36, 0.08) * halo
}

// How the signet looks: its engraved face when it lies on its back, and its handle when it's held.
import gpu
import graphics { Texture }
import math { pi }
import shading {
  Quad, Rgb, Rgba, Vec2, Vec3, abs, cos, mix, noise, rgb, rgba, sin, smoothstep, sqrt, vec2,
}
import ./engraving { Engraving, side }
import ./light { Lamp, Material, normal_of }
import ./shapes { coverage }
import ./texels
import ./wax { specks_per_unit }

pub const radius = F32(engraving.radius)

const brass = Material { color: rgb(0.7, 0.44, 0.13), gloss: 0.72, metallic: 1 }
const rosewood = rgb(0.11, 0.018, 0.01)

// `turn` goes from 0 when the face is up to 1 when it's down. A signet that's being aimed is faint,
// so that the wax shows through it.
pub data Stamp { at: Vec2, scale: F32 = 1, turn: F32 = 0, lift: F32 = 0, opacity: F32 = 1 }

pub fn Stamp.approach(edit self, goal: Stamp, share: F32) {
  self = Stamp {
    at: @at.mix(goal.at, share),
    scale: mix(@scale, goal.scale, share),
    turn: mix(@turn, goal.turn, share * 0.6),
    lift: mix(@lift, goal.lift, share),
    opacity: mix(@opacity, goal.opacity, share * 0.6),
  }
}

pub fn Stamp.is_at(self, at: Vec2) -> Bool { (at - @at).length() < radius * @scale }

pub fn Stamp.quad(self) -> Quad { Quad.square(@at, radius * @scale + 50 + @lift * 2) }

// Each texel has a groove's depth, and the slopes of the brass across and down.
pub fn show_face(texture: Texture, face: Engraving) {
  depths = gpu.Buffer.of(face.grooves.map(groove => F32(groove) / F32(specks_per_unit)))
  texture.fill((x, y) => {
    slope = texels.slope_at(x, y, (column, row) => -depth_at(depths, column, row))
    rgba(depth_at(depths, x, y), slope.x, slope.y, 0)
  })
}

fn depth_at(depths: gpu.Buffer<F32>, x: Int, y: Int) -> F32 {
  depths.items()[y.clamp(0, side - 1) * side + x.clamp(0, side - 1)]
}

// The color is premultiplied.
pub fn Stamp.color_at(self, at: Vec2, face: Texture, lamp: Lamp, pixel_size: F32) -> Rgba {
  // It narrows as it turns over, like a coin.
  facing = cos(@turn * F32(pi))
  size = vec2(max(abs(facing), 0.08), 1) * @scale
  on_face = (at - @at) / size
  point = Vec3.of(at, @lift + 10)
  lit = if facing > 0 {
    face_color(on_face, face, point, lamp)
  } else {
    back_color(on_face, point, lamp, pixel_size)
  }

  // The outline stays solid while the rest is faint, to show where it will land.
  outside = (on_face.length() - radius) * @scale
  covered = coverage(outside, pixel_size) * max(@opacity, smoothstep(-3.2, -2.4, outside))
  shadow = @shadow_at(at, size, lamp) * @opacity
  (lit * covered).with_alpha(mix(shadow, 1, covered))
}

fn Stamp.shadow_at(self, at: Vec2, size: Vec2, lamp: Lamp) -> F32 {
  (away, blur) = (lamp.shadow_offset(at), 3 + @lift * 0.4)
  disc = ((at - @at - away * (@lift + 4)) / size).length() - radius
  handle = shapes.to_line(at, @at, @at + away * (@lift + 38)) - 16
  max(smoothstep(blur, -blur, disc) * 0.6, smoothstep(9, -9, handle) * 0.45 * @turn)
}

fn face_color(at: Vec2, face: Texture, point: Vec3, lamp: Lamp) -> Rgb {
  groove = texels.smooth_sample(face, at + radius, vec2(2, 2) * radius)
  (distance, outward) = (at.length(), at.normalize_or_zero())
  lathe_marks = (noise(vec2(distance * 2.2, 0)) - 0.5) * 0.06
  slope = groove.gb() - outward * (smoothstep(radius - 3, radius + 1, distance) * 1.6 + lathe_marks)

  // Tarnish gathers in the grooves.
  metal = Material { ..brass, color: brass.color * mix(1, 0.28, smoothstep(0, 1.5, groove.r)) }
  lamp.shade(metal, point, normal_of(slope))
}

// A stepped and knurled disc of brass, under a wooden knob that leans toward the top of the desk.
fn back_color(at: Vec2, point: Vec3, lamp: Lamp, pixel_size: F32) -> Rgb {
  (distance, outward) = (at.length(), at.normalize_or_zero())
  knurl = sin(at.y.atan2(at.x + 0.001) * 56) * smoothstep(36.5, 38, distance) * 0.45
  steps = 0.3 + sin(distance * 0.85) * 0.4 + smoothstep(radius - 3, radius, distance)
  on_knob = (at - vec2(0, -6)) / 21
  beside_knob = smoothstep(0.8, 1.5, (on_knob - lamp.shadow_offset(point.xy()) * 0.4).length())
  disc = lamp.shade(
    brass,
    point,
    normal_of(outward.perpendicular() * knurl - outward * steps),
    0.15 + beside_knob * 0.85,
  )

  grain = noise(vec2(on_knob.x * 11 + noise(on_knob * 2.5) * 5, on_knob.y))
  wood = Material { color: rosewood * (0.45 + grain * 1.2), gloss: 0.93 }
  normal = Vec3.of(on_knob, sqrt(max(1 - on_knob.length_squared(), 0.01))).normalize_or_zero()
  disc.mix(lamp.shade(wood, point, normal), coverage((on_knob.length() - 1) * 21, pixel_size))
}

// The picture of the lamp itself: a brass dish, a glass chimney and a flame, seen from above.
import shading { Rgba, Vec2, Vec3, abs, black, cos, exp, rgb, sin, smoothstep }
import ./light { Lamp, Material, normal_of }
import ./shapes { coverage }

pub const radius: F32 = 21
pub const glow_radius: F32 = 80

const brass = Material { color: rgb(0.5, 0.27, 0.07), gloss: 0.7, metallic: 1 }

// The color is premultiplied, so that the glow can add light without hiding anything. The lamp is
// drawn at `scale`, so that it needn't fill a close view.
pub fn color_at(at: Vec2, lamp: Lamp, scale: F32, time: F32, pixel_size: F32) -> Rgba {
  offset = (at - lamp.at) / scale
  (distance, outward) = (offset.length(), offset.normalize_or_zero())
  beads = cos(offset.y.atan2(offset.x + 0.001) * 30) * smoothstep(15.5, 17.5, distance)
  slope = outward * (sin(distance * 0.95) * 0.55) + outward.perpendicular() * (beads * 0.4)
  dish = lamp.shade(brass, Vec3.of(at, 60), normal_of(slope)) * 0.3
  covered = coverage(distance - radius, pixel_size)
  shadow = smoothstep(radius + 9, radius - 2, distance) * 0.55

  flicker = 1 + sin(time * 9) * sin(time * 5.3) * 0.06
  chimney =
    rgb(1.6, 1.0, 0.45) * (exp(-abs(distance - 9.5) * 1.6) + smoothstep(10, 9, distance) * 0.3)
  flame = rgb(14, 7, 2) * exp(-(distance / flicker / 3.4).powi(2))
  halo = rgb(1, 0.48, 0.15)
    * (exp(-distance / 11) * 0.7 * smoothstep(glow_radius, 40, distance) * flicker)
  (dish * covered + chimney + flame + halo).with_alpha(max(covered, shadow))
}

// How the gold on a gilded design looks.
import shading { Rgb, Rgba, Vec2, Vec3, rgb, saturate, vec3 }
import ./light { Lamp, Material, normal_of }
import ./shapes { coverage }

const leaf = Material { color: rgb(1.3, 0.74, 0.15), gloss: 0.8, metallic: 1 }

// It mirrors the room as well as the lamp, so it's bright even in shadow.
const room_light = rgb(0.7, 0.4, 0.06)

// Where it faces the lamp, it gleams almost white, which sets it off from gold wax.
const gleam = rgb(1.6, 1.4, 0.9)

// It lies on a dark bole, which shows as a thin line around it and sets it off from pale wax.
const bole = rgb(0.07, 0.025, 0.006)

// The gold's outline is where the groove was this many cells deep, and the bole's a little outside.
const leaf_depth: F32 = 0.48
const bole_depth: F32 = 0.22

// `slope` is that of the wax below.
pub fn color_at(point: Vec3, slope: Vec2, lamp: Lamp, exposure: F32) -> Rgb {
  normal = normal_of(slope * 1.2)
  facing = saturate(normal.dot((lamp.toward(point) + vec3(0, 0, 1)).normalize_or_zero()))
  lamp.shade(leaf, point, normal, exposure)
    + room_light * normal.z.powi(2)
    + gleam * (facing.powi(24) * exposure + facing.powi(6) * 0.19)
}

// `groove` has the depth of the gilded groove at a place, and its slopes.
pub fn laid_over(wax: Rgb, gold: Rgb, groove: Rgba, pixel_size: F32) -> Rgb {
  fade = max(groove.gb().length(), 0.2) * pixel_size * 1.7
  backed = wax.mix(bole, coverage(bole_depth - groove.r, min(fade, 2 * bole_depth)))

  // Gold is so bright that a pixel which it half covered would look full, and its edge jagged.
  backed.mix(gold, coverage(leaf_depth - groove.r, min(fade, 2 * leaf_depth)).powi(2))
}

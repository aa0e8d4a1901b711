// The back of an envelope. Places here are measured from its top left corner.
import shading { Rgb, Rgba, Vec2, Vec3, abs, black, clamp, noise, rgb, smoothstep, sqrt, vec2 }
import ./light { Lamp, Material, normal_of }
import ./shapes { coverage, to_box }
import ./sheet

pub const size = vec2(F32(sheet.width), F32(sheet.height))
pub const center = size / 2

const gilt = Material { color: rgb(0.85, 0.55, 0.17), gloss: 0.5, metallic: 1 }

pub fn has(at: Vec2) -> Bool { 0 <= at.x <= size.x and 0 <= at.y <= size.y }

// The distance to the edge of the top flap, whose rounded tip lies just past the center.
fn to_top_flap(at: Vec2) -> F32 {
  (at.y - 116 + sqrt((at.x - center.x).powi(2) + 300) * 0.8) * 0.78
}

fn to_bottom_flap(at: Vec2) -> F32 { (76 + abs(at.x - center.x) * 0.79 - at.y) * 0.78 }

// The paper, with the shadow that it casts on the desk. `exposure` is as for Lamp.shade.
pub fn color_at(at: Vec2, paper: Rgb, lamp: Lamp, exposure: F32, pixel_size: F32) -> Rgba {
  outside = to_box(at - center, center, 2) + noise(at * 0.4) * 0.35
  shadow = smoothstep(7, -3, to_box(at - center - lamp.shadow_offset(at) * 2.5, center, 4))
  covered = coverage(outside, pixel_size)
  if covered == 0 { return black.with_alpha(shadow * 0.8) }

  blank = Material {
    color: paper * (0.96 + noise(at * 1.1) * 0.07) * crease_shade(at),
    gloss: 0.03,
  }

  line = coverage(abs(to_top_flap(at) + 4.5) - 0.55, pixel_size)
  (point, normal) = (Vec3.of(at, 0), normal_of(slope_at(at)))
  open = exposure * flap_exposure(at, lamp)
  lit = lamp.shade(blank, point, normal, open).mix(lamp.shade(gilt, point, normal, open), line)
  (lit * covered).with_alpha(max(covered, shadow * 0.8))
}

// The paper has fibers and faint ribs, and the edge of each flap is rounded.
fn slope_at(at: Vec2) -> Vec2 {
  fibers = vec2(noise(at * vec2(0.9, 0.5)), noise(at * vec2(0.4, 1.2) + 70)) - 0.5
  swell = (at - center) / center * -0.06
  top = to_top_flap(at)
  edge = smoothstep(-1.6, -0.4, top) * smoothstep(0.3, -0.2, top)
  fibers * 0.08 + swell + vec2(clamp((center.x - at.x) / 30, -0.6, 0.6), -0.8) * (edge * 0.6)
}

// Little light gets into the crease beside a flap, wherever the lamp is.
fn crease_shade(at: Vec2) -> F32 {
  (top, bottom) = (to_top_flap(at), to_bottom_flap(at))
  under_top = smoothstep(-0.3, 0.2, top)
  under_bottom = smoothstep(-0.3, 0.2, bottom) * under_top
  (1 - under_top * (0.3 / (1 + max(top, 0) * 0.5) + 0.04))
    * (1 - under_bottom * (0.24 / (1 + max(bottom, 0) * 0.7) + 0.04))
}

fn flap_exposure(at: Vec2, lamp: Lamp) -> F32 {
  shadow = smoothstep(1.5, -1, to_top_flap(at - lamp.shadow_offset(at) * 1.8))
  1 - shadow * smoothstep(-0.3, 0.2, to_top_flap(at)) * 0.55
}

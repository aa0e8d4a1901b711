// The lamp, and how things look in its light. Places are in cells, with z rising from the desk.
import shading { Rgb, Vec2, Vec3, mix, rgb, saturate, smoothstep, vec3 }

const lamp_height: F32 = 88
const lamp_color = rgb(2.15, 1.72, 1.25)

// A little daylight comes from a window beyond the top right of the desk.
const daylight = rgb(0.13, 0.15, 0.2)
const to_window = vec3(0.6, -0.52, 0.608)

const eye = vec3(132, 110, 620)

// `gloss` and `metallic` run from 0 to 1.
pub data Material { color: Rgb, gloss: F32 = 0, metallic: F32 = 0 }

pub data Lamp { at: Vec2 }

pub fn Lamp.toward(self, point: Vec3) -> Vec3 {
  (Vec3.of(@at, lamp_height) - point).normalize_or_zero()
}

// How far along the desk a shadow falls for each cell of its owner's height. Far from
// the lamp it's kept short, so that it fits in the quad that its owner is drawn in.
pub fn Lamp.shadow_offset(self, at: Vec2) -> Vec2 {
  (at - @at) / (lamp_height * 0.7 + (at - @at).length() * 0.45)
}

// `exposure` is the share of the lamp's light that isn't blocked on its way to the point.
pub fn Lamp.shade(self, material: Material, point: Vec3, normal: Vec3, exposure: F32 = 1) -> Rgb {
  (to_lamp, to_eye) = (@toward(point), (eye - point).normalize_or_zero())
  light = lamp_color * (exposure / (1 + (point.xy() - @at).length_squared() / 400_000))
  matte =
    light * saturate(normal.dot(to_lamp) * 0.9 + 0.1) + daylight * (0.6 + normal.dot(to_window))

  mirrored = normal * (2 * normal.dot(to_eye)) - to_eye
  reflection = light * highlight(mirrored.dot(to_lamp), material.gloss)
    + daylight * (smoothstep(0.9, 0.98, mirrored.dot(to_window)) * 3 * material.gloss)

  // Metal has a broad sheen in its own color, and anything else reflects a little white.
  sheen = light * (saturate(mirrored.dot(to_lamp) * 0.5 + 0.5).powi(6) * 0.9)
  plain = material.color * matte + reflection * 0.1
  metal = material.color * (matte * 0.5 + sheen * 0.85 + reflection * 0.3) + reflection * 0.04
  plain.mix(metal, material.metallic)
}

// `alignment` is the cosine of the angle between the lamp and where the surface mirrors the eye.
fn highlight(alignment: F32, gloss: F32) -> F32 {
  miss = max(1 - alignment, 0)
  width = mix(0.2, 0.016, gloss)
  gloss * (0.3 / width / (1 + (miss / width).powi(3)) + 0.7 / (1 + miss * 14).powi(2))
}

// The normal of a surface that rises by `slope` for each cell that it goes right and down.
pub fn normal_of(slope: Vec2) -> Vec3 { vec3(-slope.x, -slope.y, 1).normalize_or_zero() }

// Lets bright light fade gently to white, as it does on film.
pub fn develop(light: Rgb) -> Rgb {
  light.map(amount => (1 - (max(amount, 0) * -1.35).exp()).pow(1.25))
}

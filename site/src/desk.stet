// The walnut desk that everything lies on.
import shading { Rgb, Vec2, Vec3, noise, rgb, sin, smoothstep, vec2 }
import ./light { Lamp, Material, normal_of }

const heartwood = rgb(0.022, 0.009, 0.005)
const sapwood = rgb(0.085, 0.036, 0.015)

pub fn color_at(at: Vec2, lamp: Lamp) -> Rgb {
  wander = noise(at * vec2(0.004, 0.014)) * 30 + noise(at * vec2(0.012, 0.06)) * 5
  rings = sin(at.y * 0.2 + wander) * 0.5 + 0.5
  pores = noise(vec2(at.x * 0.07, at.y * 1.5 + wander * 2))
  figure = rings * rings * 0.3 + noise(at * vec2(0.003, 0.03) + 40) * 0.45 + pores * 0.25
  wood = Material { color: heartwood.mix(sapwood, figure), gloss: 0.2 }
  lamp.shade(wood, Vec3.of(at, 0), normal_of(vec2(0, smoothstep(0.4, 0.1, pores) * 0.06)))
}

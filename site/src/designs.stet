// Ready-made designs, for those who'd rather not engrave their own.
import math { pi }
import shading { Vec2, cos, direction, sin, vec2 }
import ./engraving { Engraving }

const half_turn = F32(pi)
const turn = 2 * half_turn
const upward = -half_turn / 2

pub table Design | label: Str {
  flower         | "Flower"
  bee            | "Bee"
  fern           | "Fern"
  compass        | "Compass"
  moon           | "Moon"
  heart          | "Heart"
  blank          | "Blank"
}

pub fn Design.engraved(self) -> Engraving {
  var face = Engraving.blank()
  match self {
    :flower => cut_flower(edit face)
    :bee => cut_bee(edit face)
    :fern => cut_fern(edit face)
    :compass => cut_compass(edit face)
    :moon => cut_moon(edit face)
    :heart => cut_heart(edit face)
    :blank => {}
  }

  face
}

// A leaf is pointed at both ends.
fn cut_leaf(edit face: Engraving, from: Vec2, angle: F32, length: F32, reach: F32) {
  face.cut_curve(
    14,
    t => (from + direction(angle) * (length * t), 1.2 + sin(t * half_turn) * (reach - 1.2)),
  )
}

fn cut_dot(edit face: Engraving, at: Vec2, reach: F32) { face.cut(at, at, reach) }

fn cut_flower(edit face: Engraving) {
  cut_dot(edit face, Vec2.zero(), 5.5)
  for k in 0..8 {
    angle = F32(k) * turn / 8
    cut_leaf(edit face, direction(angle) * 8, angle, 23, 5.6)
    cut_dot(edit face, direction(angle + turn / 16) * 29.5, 3)
  }
}

fn cut_bee(edit face: Engraving) {
  cut_dot(edit face, vec2(0, -16), 4.8)
  cut_dot(edit face, vec2(0, -5), 7)
  for k in 0..4 {
    half = vec2(sin(0.9 + F32(k) * 0.66) * 4.6, 0)
    face.cut(vec2(0, 6 + F32(k) * 6) - half, vec2(0, 6 + F32(k) * 6) + half, 3.1)
  }

  for side in [F32(-1), 1] {
    cut_leaf(edit face, vec2(side * 7, -7), upward + side * 1.35, 24, 5.8)
    cut_leaf(edit face, vec2(side * 8, 0), upward + side * 2.15, 19, 4.2)
    face.cut_curve(8, t => (vec2(side * (2 + t * t * 8), -20 - sin(t * 2) * 8), 1.9))
  }
}

fn fern_stem(t: F32) -> Vec2 { vec2(-12 + t * 12 + t * t * 12, 29 - t * 54) }

fn cut_fern(edit face: Engraving) {
  face.cut_curve(16, t => (fern_stem(t), 2.3 - t * 0.5))
  cut_leaf(edit face, fern_stem(0.97), upward + 0.6, 8, 2.8)
  for k in 0..5 {
    t = 0.18 + F32(k) * 0.165
    for side in [F32(-1), 1] {
      angle = upward + 0.22 + t * 0.35 + side * (1.15 - t * 0.25)
      cut_leaf(edit face, fern_stem(t), angle, 24 - t * t * 15, 4.1 - t * 1.2)
    }
  }
}

fn cut_compass(edit face: Engraving) {
  for k in 0..8 {
    (outward, length) = (direction(F32(k) * turn / 8), F32(if k % 2 == 0 { 33 } else { 22 }))
    face.cut_curve(16, t => (outward * (9 + (length - 9) * t), 1.3 + (1 - t) * length * 0.11))
    cut_dot(edit face, direction((F32(k) + 0.5) * turn / 8) * 29, 2.6)
  }

  cut_dot(edit face, Vec2.zero(), 4)
}

fn cut_moon(edit face: Engraving) {
  face.cut_curve(
    30,
    t => (direction(0.75 + t * 3.9) * (28 - sin(t * half_turn) * 6), 1.3 + sin(t * half_turn) * 7),
  )
  stars: [(Vec2, F32); 3] = [(vec2(6, -3), 11), (vec2(22, -15), 6), (vec2(24, 7), 5)]
  for (at, size) in stars {
    for k in 0..4 {
      face.cut_curve(
        6,
        t => (at + direction(F32(k) * turn / 4) * (size * t), 1.3 + (1 - t) * size * 0.22),
      )
    }
  }
}

fn heart_outline(t: F32) -> Vec2 {
  a = t * turn
  vec2(16 * sin(a).powi(3), 5 * cos(2 * a) + 2 * cos(3 * a) + cos(4 * a) - 13 * cos(a))
}

fn cut_heart(edit face: Engraving) {
  face.cut_curve(60, t => (heart_outline(t) * 1.65, 2.8))
  for side in [F32(-1), 1] {
    face.cut_curve(14, t => (vec2(side * 7.5, -5).mix(vec2(0, 14), t), 7.5 - t * 6))
  }
}

// The design on a signet's face. Places here are in cells from the face's center, and the design is
// kept the way round that it will print.
import json { Json }
import math { tau }
import shading { Vec2, direction, mix, vec2 }
import ./shapes

pub const radius = 43
pub const side = 2 * radius

const ring_radius: F32 = 37.5

// No tool reaches farther from the center than this.
const field_radius: F32 = 40

// A groove's depth is the number of specks that it has room for above each cell.
pub const deepest = 1400
pub type Groove = i32 where 0 <= it <= deepest

pub data Engraving { grooves: List<Groove> } where grooves.size == side * side
Engraving is Json

pub fn place_of(index: Int) -> Vec2 {
  vec2(F32(index % side - radius), F32(index / side - radius)) + 0.5
}

// The deepest that each place may be. It slopes up to the field's edge over two cells, since a
// sheer wall there would follow the cells, and not the circle.
const hollowed = Engraving {
  grooves: List.filled_by(side * side, index => {
    depth = (field_radius - place_of(index).length()) / 2 * F32(deepest)
    Groove(i32(depth.to_int_clamped(0, deepest)))
  }),
}

const ring = cut_ring()

fn cut_ring() -> Engraving {
  var engraving = Engraving { grooves: List.filled(side * side, 0) }
  engraving.cut_curve(72, t => (direction(t * F32(tau)) * ring_radius, 2.1))
  engraving
}

// Every signet has a ring around its field.
pub fn Engraving.blank() -> Engraving { ring }

// No place is shallower than on a Blank.
pub spec fn Engraving.has_ring(self) -> Bool { @is_as_deep_as(Engraving.blank()) }

// Nothing that's been cut into a Blank is deeper than the slope at the field's edge allows.
pub spec fn Engraving.has_round_edge(self) -> Bool {
  every index in 0..side * side {
    @grooves[index] <= max(hollowed.grooves[index], ring.grooves[index])
  }
}

pub spec fn Engraving.is_as_deep_as(self, other: Engraving) -> Bool {
  every index in 0..side * side { @grooves[index] >= other.grooves[index] }
}

pub fn Engraving.mended(self) -> Engraving {
  claim result.has_ring() and result.has_round_edge()
  claim if @has_ring() and @has_round_edge() { result == self }

  Engraving {
    grooves: List.filled_by(side * side, index => {
      max(min(@grooves[index], hollowed.grooves[index]), ring.grooves[index])
    }),
  }
}

// Cuts a round-bottomed groove that goes `reach` to each side of a line. A wider one is deeper.
pub fn Engraving.cut(edit self, from: Vec2, to: Vec2, reach: F32) {
  claim @is_as_deep_as(old self)
  claim if (old self).has_round_edge() { @has_round_edge() }

  each_under(from, to, reach, (index, distance) => {
    inward = 1 - (distance / reach).powi(2)
    depth = inward * (1.25 - inward * 0.25) * min(reach * 0.13 + 0.38, 1) * F32(deepest)
    groove = min(Groove(i32(depth.to_int_clamped(0, deepest))), hollowed.grooves[index])
    @grooves[index] = max(@grooves[index], groove)
  })
}

// Rubs out all that the same cut would reach, apart from the ring. What's left of a groove slopes
// down over the next cell, since a sheer edge would look like stairs.
pub fn Engraving.burnish(edit self, from: Vec2, to: Vec2, reach: F32) {
  claim (old self).is_as_deep_as(self)
  claim if (old self).has_ring() { @has_ring() }

  each_under(from, to, reach + 1, (index, distance) => {
    slope = Groove(i32(((distance - reach) * F32(deepest)).to_int_clamped(0, deepest)))
    @grooves[index] = min(@grooves[index], max(ring.grooves[index], slope))
  })
}

// Visits the places that a tool passes over, with their distances from its line.
fn each_under(from: Vec2, to: Vec2, reach: F32, visit: fn(Int, F32)) {
  (low, high) = (from.min(to) - reach, from.max(to) + reach)
  for y in row_at(low.y)..=row_at(high.y) {
    for x in row_at(low.x)..=row_at(high.x) {
      at = place_of(y * side + x)
      distance = shapes.to_line(at, from, to)
      if distance >= reach or at.length() > field_radius { continue }
      visit(y * side + x, distance)
    }
  }
}

fn row_at(place: F32) -> Int { (place + F32(radius)).to_int_clamped(0, side - 1) }

// `curve` gives a place and a reach for each number from 0 to 1.
pub fn Engraving.cut_curve(edit self, pieces: Int, curve: fn(F32) -> (Vec2, F32)) {
  for k in 0..pieces {
    ((from, first_reach), (to, last_reach)) =
      (curve(F32(k) / F32(pieces)), curve(F32(k + 1) / F32(pieces)))
    @cut(from, to, mix(first_reach, last_reach, 0.5))
  }
}

// What the letter writer does for each letter. No two are alike, and now and then one is mistimed.
import math { tau }
import shading { Vec2, direction, random, sin, vec2 }
import ./colors { Color }
import ./designs { Design }
import ./engraver
import ./envelope { center }
import ./writer { Act }

const turn = F32(tau)

// The first color is the seal's face, and the others marble its rim.
const palettes: [[Color; 3]; _] = [
  [:crimson, :gold, :ivory],
  [:indigo, :gold, :ivory],
  [:forest, :gold, :ivory],
  [:plum, :ivory, :gold],
  [:gold, :crimson, :indigo],
  [:crimson, :plum, :gold],
  [:ivory, :indigo, :forest],
]

const ready_made: [Design; _] = [:flower, :bee, :moon, :fern, :compass, :heart]

pub type Timing = right | early | late

pub table timing_of(place_in_eight: Int) -> Timing {
  3    => :early
  6    => :late
  else => :right
}

// Sends whatever is on the desk, and makes the letter that has this number.
pub fn for_letter(number: Int, lamp_home: Vec2) -> List<Act> {
  var acts: List<Act> = [:give(:send), :pause(45)]
  acts.append(engrave(number))
  acts.append(pour(number))
  acts.append(press(timing_of(number % 8)))
  acts.append(admire(lamp_home))
  acts
}

// Every third signet gets a new rosette, and the others a ready-made design.
fn engrave(number: Int) -> List<Act> {
  var acts: List<Act> = [:give(:point(vec2(-1, -1))), :give(:pick_tool(:graver)), :pause(25)]
  if number % 3 != 2 {
    return acts
      + [:give(:pick_design(ready_made[(number - number / 3) % ready_made.size])), :pause(70)]
  }

  acts.extend([:give(:pick_design(:blank)), :give(:pick_symmetry(:rosette))])
  for ring in 0..2 {
    (inner, outer) = if ring == 0 {
      (F32(5), 15 + random(number) * 5)
    } else {
      (18 + random(number) * 5, F32(33))
    }

    (swing, sweep) =
      (0.55 + random(number * 5 + ring) * 0.45, 0.55 + random(number * 7 + ring) * 0.45)
    acts.append(stroke(16, 5, t => {
      angle = sin(t * sweep * turn / 2) * swing * turn / 12 + (F32(ring) - 3) * turn / 12
      center + direction(angle) * ((outer + (inner - outer) * t) * engraver.magnification)
    }))
  }

  acts + [:pause(40)]
}

// Draws along a curve, which gives a place for each number from 0 to 1.
fn stroke(pieces: Int, steps_each: Int, curve: fn(F32) -> Vec2) -> List<Act> {
  var acts: List<Act> = [:reach(curve(0), 20), :give(:press)]
  for k in 1..=pieces { acts.push(:trace(curve(F32(k) / F32(pieces)), steps_each)) }
  acts + [:give(:release)]
}

// The colors are marbled first, and the last wax pushes them out toward the rim.
fn pour(number: Int) -> List<Act> {
  (palette, phase) = (palettes[number % palettes.size], random(number + 40) * turn)
  var acts: List<Act> = [:give(:pick_color(palette[0]))]
  acts.append(stroke(6, 13, t => center + direction(phase + t * turn) * 8))
  for k in 0..6 {
    if k % 3 == 0 { acts.push(:give(:pick_color(palette[1 + k / 3]))) }
    place = center
      + direction(phase + F32(k) * turn / 3 + F32(k / 3) * 1.05) * (14 + random(number * 9 + k) * 6)
    acts.extend([:reach(place, 16), :give(:press), :pause(3), :give(:release)])
  }

  acts.extend([:pause(15), :give(:pick_tool(:needle))])
  acts.append(
    stroke(70, 2, t => center + direction(phase + t * turn * 2.2) * (19 + sin(t * 52) * 8))
  )
  acts.push(:give(:pick_color(palette[0])))
  acts + stroke(10, 13, t => center + direction(phase + t * turn) * 3)
}

fn press(timing: Timing) -> List<Act> {
  [
    :pause(30),
    :give(:pick_tool(:signet)),
    :reach(center, 30),
    :wait_for(if timing == :late { 0.21 } else { 0.66 }),
    :give(:press),
    :pause(100),
    :wait_for(if timing == :early { 0.29 } else { 0.02 }),
    :give(:release),
    :reach(vec2(-20, 130), 40),
    :pause(30),
  ]
}

// Carries the lamp once around the seal, and puts it back.
pub fn admire(lamp_home: Vec2) -> List<Act> {
  var acts: List<Act> = [:reach(lamp_home / 2, 1), :give(:pick_tool(:lamp)), :give(:press)]
  acts.push(:reach(center + vec2(-115, 0), 50))
  for k in 1..=40 {
    acts.push(:trace(center + direction(turn / 2 + F32(k) * turn / 40) * vec2(115, 72), 9))
  }

  acts + [
    :give(:release),
    :give(:pick_tool(:stick)),
    :give(:press),
    :reach(lamp_home, 60),
    :pause(20),
    :give(:release),
  ]
}

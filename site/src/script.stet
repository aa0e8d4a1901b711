// What the letter writer does for each letter. No two are alike, and now and then one is mistimed.
import math { tau }
import shading { Vec2, direction, mix, random, sin, vec2 }
import ./colors { Color }
import ./designs { Design }
import ./engraver
import ./envelope { center }
import ./initials { Initials }
import ./sticks
import ./writer { Act }

const turn = F32(tau)

// The first color is the seal's face, and the others marble its rim.
const palettes: [[Color; 3]; _] = [
  [:crimson, :gold, :ivory],
  [:indigo, :gold, :ivory],
  [:forest, :gold, :ivory],
  [:plum, :ivory, :gold],
  [:gold, :crimson, :indigo],
  [:crimson, :plum, :gold],
  [:ivory, :indigo, :forest],
]

const ready_made: [Design; _] = [:flower, :bee, :moon, :fern, :compass, :heart]

const monograms: List<Initials> = ["JA", "R", "C&E", "EBB"].map(Initials.read)

type Timing = right | early | late

table timing_of(place_in_eight: Int) -> Timing {
  3    => :early
  6    => :late
  else => :right
}

// Sends whatever is on the desk, and makes the letter that has this number. The lamp is put back
// first, since it may have been left in the way.
pub fn for_letter(number: Int, lamp_at: Vec2, lamp_home: Vec2) -> List<Act> {
  var acts: List<Act> = [:give(:pick_tool(:stick)), :reach(lamp_at, 1), :give(:press)]
  acts.extend([:reach(lamp_home, 60), :pause(20), :give(:release), :give(:send), :pause(45)])
  acts + engrave(number) + pour(number) + press(timing_of(number % 8)) + admire()
}

// Every third signet gets a new rosette. Of the others, one in five gets initials, and the rest a
// ready-made design.
fn engrave(number: Int) -> List<Act> {
  var acts: List<Act> = [:give(:pick_tool(:graver)), :pause(25)]
  if number % 3 == 2 {
    acts.extend([:give(:pick_design(:blank)), :give(:pick_symmetry(:rosette))])
    acts.append(petal(number, 0, 6, 18 + random(number) * 4))
    acts.append(petal(number, 1, 20, 33))
  } else if number % 5 == 4 {
    acts.push(:give(:cut_initials(monograms[number / 5 % monograms.size])))
  } else {
    acts.push(:give(:pick_design(ready_made[(number - number / 3) % ready_made.size])))
  }

  acts + [:pause(60)]
}

// Half of a petal, from its tip in toward the center. The rosette's symmetry does the rest, and
// each ring's petals lie between those of the last.
fn petal(number: Int, ring: Int, inner: F32, outer: F32) -> List<Act> {
  sweep = 0.5 + random(number * 7 + ring) * (if ring == 0 { 0.4 } else { 0.15 })
  stroke(16, 5, t => {
    angle = (sin(t * sweep * turn / 2) + F32(ring) - 3) * turn / 12
    center + direction(angle) * (mix(outer, inner, t) * engraver.magnification)
  })
}

// Draws along a curve, which gives a place for each number from 0 to 1.
fn stroke(pieces: Int, steps_each: Int, curve: fn(F32) -> Vec2) -> List<Act> {
  var acts: List<Act> = [:reach(curve(0), 20), :give(:press)]
  for k in 1..=pieces { acts.push(:trace(curve(F32(k) / F32(pieces)), steps_each)) }
  acts + [:give(:release)]
}

// The colors are marbled first, and the last wax pushes them out toward the rim.
fn pour(number: Int) -> List<Act> {
  [base, first, second] = palettes[number % palettes.size]
  phase = random(number + 40) * turn
  puddle(base, 6, 8)
    + three_drops(first, phase)
    + three_drops(second, phase + turn / 6)
    + swirl(phase)
    + puddle(base, 10, 3)
}

fn puddle(color: Color, drops: Int, radius: F32) -> List<Act> {
  circling = stroke(drops, sticks.steps_between_drops, t => center + direction(t * turn) * radius)
  [:give(:pick_color(color))] + circling
}

fn three_drops(color: Color, phase: F32) -> List<Act> {
  var acts: List<Act> = [:give(:pick_color(color))]
  for k in 0..3 {
    place = center + direction(phase + F32(k) * turn / 3) * (14 + F32(k) * 3)
    acts.extend([:reach(place, 16), :give(:press), :pause(3), :give(:release)])
  }

  acts
}

fn swirl(phase: F32) -> List<Act> {
  weaving = stroke(70, 2, t => center + direction(phase + t * turn * 1.6) * (19 + sin(t * 52) * 8))
  [:pause(15), :give(:pick_tool(:needle))] + weaving
}

fn press(timing: Timing) -> List<Act> {
  [
    :pause(30),
    :give(:pick_tool(:signet)),
    :reach(center, 30),
    :wait_for(if timing == :late { 0.21 } else { 0.66 }),
    :give(:press),
    :pause(100),
    :wait_for(if timing == :early { 0.29 } else { 0.02 }),
    :give(:release),
    :reach(vec2(-20, 130), 40),
    :pause(30),
  ]
}

// Carries the lamp once around the seal.
pub fn admire() -> List<Act> {
  var acts: List<Act> = [:reach(vec2(-20, 20), 1), :give(:pick_tool(:lamp)), :give(:press)]
  for k in 0..=40 {
    place = center + direction(turn / 2 + F32(k) * turn / 40) * vec2(115, 72)
    acts.push(if k == 0 { :reach(place, 50) } else { :trace(place, 9) })
  }

  acts + [:give(:release)]
}

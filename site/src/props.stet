// The things that the hand picks up. Each glides between the hand and its place on the desk.
import shading { rgb }
import ./colors { Color, color_count }
import ./engraver { Tip }
import ./envelope
import ./hand { Hand, Tool }
import ./layout { Layout }
import ./light { Material }
import ./rod { Rod }
import ./stamp { Stamp }
import ./sticks

const steel = Material { color: rgb(0.62, 0.64, 0.68), gloss: 0.9, metallic: 1 }
const ebony = Material { color: rgb(0.02, 0.016, 0.014), gloss: 0.9 }
const beeswax = Material { color: rgb(0.75, 0.52, 0.2), gloss: 0.5 }
const boxwood = Material { color: rgb(0.42, 0.2, 0.06), gloss: 0.8 }

// The slender tools, in the order that they lie in after the sticks.
const instruments: [Tool; _] = [:needle, :taper, :graver]
const wick_length: F32 = 7
const steel_length: F32 = 22

pub type Props { pub readonly stamp: Stamp, sticks: List<Rod>, instruments: List<Rod> }

pub fn Props.new(layout: Layout) -> Props {
  Props {
    stamp: stamp_pose(Hand {}, layout),
    sticks: Color.all.map(color => sticks.at_rest(color, 0, layout)),
    instruments: List.filled_by(instruments.size, k => instrument_at_rest(k, layout)),
  }
}

// `used` has the specks that have been melted from each stick.
pub fn Props.follow(edit self, hand: Hand, layout: Layout, used: [Int]) {
  @stamp.approach(stamp_pose(hand, layout), 0.25)
  for color in Color.all {
    resting = sticks.at_rest(color, used[Int(color)], layout)
    is_held = hand.holds(:stick) and hand.color == color
    pose = if is_held { sticks.held(resting, hand.at, hand.grip == :using_tool) } else { resting }
    @sticks[Int(color)].approach(pose, 0.22)
  }

  for k, tool in instruments {
    resting = instrument_at_rest(k, layout)
    pose = if hand.holds(tool) { instrument_in(hand, resting) } else { resting }
    @instruments[k].approach(pose, 0.4)
  }
}

fn stamp_pose(hand: Hand, layout: Layout) -> Stamp {
  if hand.grip is :pressing(at) { return Stamp { at, turn: 1, lift: 3 } }
  if hand.tool == :graver {
    return Stamp { at: envelope.center, scale: engraver.magnification, lift: 8 }
  }

  if hand.holds(:signet) {
    return Stamp { at: hand.at, scale: 1.06, turn: 1, lift: 16, opacity: 0.1 }
  }

  Stamp { at: layout.signet_home() }
}

fn instrument_at_rest(k: Int, layout: Layout) -> Rod {
  (tip, angle) = layout.rod_home(color_count + k)
  match instruments[k] {
    :needle => Rod { tip, angle, length: 68, radius: 2.2, material: ebony }
    :taper => Rod { tip, angle, length: 68, radius: 2.6, material: beeswax }
    else => Rod { tip, angle, length: 62, radius: 3.8, material: boxwood }
  }
}

fn instrument_in(hand: Hand, resting: Rod) -> Rod {
  is_in_use = hand.grip == :using_tool
  heat: F32 = if hand.tool != :taper { 0 } else if is_in_use { 1.6 } else { 0.7 }
  Rod { ..resting, tip: hand.at, angle: 0.6, lift: if is_in_use { 6 } else { 14 }, heat }
}

// An instrument is drawn as two rods, its point and its handle. A burnisher's point is stout, and
// ends in a knob.
pub fn Props.rods(self, tip: Tip) -> List<Rod> {
  var rods = @sticks
  for k, rod in @instruments {
    is_taper = instruments[k] == :taper
    (length, material) = if is_taper { (wick_length, ebony) } else { (steel_length, steel) }
    is_blunt = instruments[k] == :graver and tip == :burnisher
    rods.push(Rod { ..rod, length, radius: if is_blunt { 1.6 } else { 0.8 }, material })
    if is_blunt { rods.push(Rod { ..rod, length: 2, radius: 3.4, material }) }
    rods.push(Rod { ..rod.without_tip(length), heat: 0 })
  }

  rods
}

// Has the hand take whatever has its place on the desk under it.
pub fn pick_up(edit hand: Hand, layout: Layout) {
  if stamp_pose(Hand {}, layout).is_at(hand.at) { hand.tool = :signet }
  for k, tool in instruments {
    if instrument_at_rest(k, layout).is_at(hand.at) { hand.tool = tool }
  }

  for color in Color.all {
    if sticks.at_rest(color, 0, layout).is_at(hand.at) { (hand.tool, hand.color) = (:stick, color) }
  }
}

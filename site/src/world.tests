import shading { vec2 }
import ./engraving { Engraving }
import ./helpers { begin_seal, hold, make_seal, run_for }
import ./picture

// ## The hand and its tools

test "each tool can be picked up from its place on the desk" {
  var world = World.new(Layout {})
  for (at, tool) in [
    (vec2(320, 128), Tool.needle),
    (vec2(320, 148), Tool.taper),
    (vec2(320, 167), Tool.graver),
    (vec2(-52, 134), Tool.signet),
    (vec2(320, 30), Tool.stick),
  ] {
    hold(edit world, at, 0)
    expect world.status().tool == tool
  }

  expect world.status().color == :gold and world.counts().sum() == 0
}

fn number_at(wax: picture.Picture, x: Int, y: Int, slot: Int) -> F32 {
  index = (y - wax.patch.top) * (wax.patch.right - wax.patch.left) + x - wax.patch.left
  wax.numbers[index * picture.slot_count + slot]
}

fn ivory_at_center(wax: picture.Picture) -> F32 {
  number_at(wax, 132, 92, picture.first_color_slot + Int(Color.ivory))
}

test "the taper warms wax that has cooled, and the needle then moves it" {
  var world = World.new(Layout {})
  hold(edit world, envelope.center, 30)
  world.hear(:pick_color(:ivory))
  hold(edit world, envelope.center, 0)
  run_for(edit world, 5 * 60)
  expect world.status().report.softness < 0.75

  world.hear(:pick_tool(:taper))
  hold(edit world, envelope.center, 40)
  expect world.status().report.softness > 0.9

  before = world.letter.picture()
  world.hear(:pick_tool(:needle))
  world.hear(:point(envelope.center - vec2(14, 0)))
  world.hear(:press)
  world.hear(:point(envelope.center + vec2(2, 0)))
  run_for(edit world, 10)
  expect ivory_at_center(world.letter.picture()) < ivory_at_center(before) / 2
}

test "choosing another tool lifts the signet" {
  var world = World.new(Layout {})
  hold(edit world, envelope.center, 30)
  world.hear(:pick_tool(:signet))
  world.hear(:press)
  run_for(edit world, 10)
  expect world.status().report.stage == :chilling
  world.hear(:pick_tool(:needle))
  expect world.status().report.share is not none
}

test "the last six seals are kept, and an envelope with no wax isn't sent" {
  var world = World.new(Layout {})
  world.hear(:send)
  expect world.post.kept.is_empty()
  for _ in 0..8 {
    hold(edit world, envelope.center, 12)
    world.hear(:send)
  }

  expect world.post.kept.map(keepsake => keepsake.letter.number) == [2, 3, 4, 5, 6, 7]
  run_for(edit world, 30)
  expect world.counts().sum() == 0
}

// ## Only a stick changes the counts

test "drops that were falling when the signet came down are all that land under it" {
  var pressed = World.new(Layout {}), left_alone = World.new(Layout {})
  hold(edit pressed, envelope.center, 15)
  hold(edit left_alone, envelope.center, 15)
  pressed.hear(:pick_tool(:signet))
  pressed.hear(:press)
  for _ in 0..60 {
    pressed.step()
    left_alone.step()
    expect pressed.status().counts == left_alone.status().counts
  }

  expect pressed.status().report.stage == :chilling
  expect 2_390_000 < pressed.status().counts[Int(Color.crimson)] <= 2_400_000
}

// A touch is at one of nine places on and around the wax.
type Handling = touch(Third, Third) | drag(Third, Third) | release | pick(Tool) | cut(Design)

type Third = before | middle | after

fn place_at(x: Third, y: Third) -> Vec2 {
  envelope.center + vec2(F32(Int(x) - 1), F32(Int(y) - 1)) * 9
}

test "no tool but a stick changes the counts, and the signet is only down while it's held" (
  handlings: [Handling; 8],
) {
  set_time_limit(120s)
  var world = World.new(Layout {})
  world.letter.drip(:forest, envelope.center)
  run_for(edit world, 14)
  world.hear(:pick_tool(:signet))
  counts = world.status().counts
  var is_pressed = false
  for handling in handlings {
    match handling {
      :touch(x, y) => {
        world.hear(:point(place_at(x, y)))
        world.hear(:press)
        is_pressed = world.status().tool == :signet
      }
      :drag(x, y) => world.hear(:point(place_at(x, y)))
      :release => {
        world.hear(:release)
        is_pressed = false
      }
      :pick(tool) => {
        world.hear(:pick_tool(if tool == :stick { :signet } else { tool }))
        is_pressed = false
      }
      :cut(design) => world.hear(:pick_design(design))
    }

    world.step()
    expect world.status().counts == counts and world.dripper.falling.is_empty()
    expect (world.status().report.stage is :chilling | :chilled) == is_pressed
  }
}

// ## Lifting the signet

test "a design that's lifted after a second is seen before it slumps, and is never called crisp" {
  set_time_limit(240s)
  var world = World.new(Layout {})
  begin_seal(edit world, envelope.center)
  counts = world.counts()
  expect 23_900_000 < counts.sum() <= 24_000_000
  run_for(edit world, 60)
  world.hear(:release)
  for step in 0..=5 * 60 {
    Report { stage, share, .. } = world.status().report
    expect stage is :settling | :slumped and world.counts() == counts
    if step == 15 {
      expect stage == :settling and share is some(percent) and percent >= 50
    }

    if step == 5 * 60 {
      expect stage == :slumped and share is some(percent) and percent < 25
    }

    world.step()
  }
}

test "a seal that's held until it has set is crisp at once, and for a minute after" {
  set_time_limit(240s)
  var world = World.new(Layout {})
  make_seal(edit world, envelope.center)
  for _ in 0..=4 * 60 {
    expect world.status().report.stage == :crisp
    run_for(edit world, 15)
  }
}

// ## The advice and the close view stay with the wax

test "admiring closes in on the wax, and keeps the lamp in sight" {
  var world = World.new(Layout {})
  hold(edit world, vec2(200, 120), 0)
  world.hear(:pick_tool(:lamp))
  run_for(edit world, 120)
  Camera2d { top_left, size } = world.camera()
  expect (size.y - 180).abs() < 1 and (top_left.x + size.x / 2 - 200).abs() < 4
  expect world.lamp.at.x > top_left.x and world.lamp.at.y > top_left.y

  hold(edit world, vec2(250, 90), 30)
  expect (world.lamp.at - vec2(250, 90)).length() < 1
}

test "a touch of the taper on bare paper leaves the advice and the close view with the wax" {
  var world = World.new(Layout {})
  hold(edit world, vec2(200, 120), 30)
  run_for(edit world, 30)
  world.hear(:pick_tool(:taper))
  hold(edit world, vec2(30, 30), 0)
  expect world.status().report.stage == :scant

  world.hear(:pick_tool(:lamp))
  run_for(edit world, 120)
  Camera2d { top_left, size } = world.camera()
  expect (top_left.x + size.x / 2 - 200).abs() < 4
}

fn with_a_drop(is_sealed: Bool) -> World {
  var world = World.new(Layout {})
  hold(edit world, vec2(170, 120), 0)
  run_for(edit world, 25)
  world.hear(:pick_tool(:signet))
  if is_sealed { hold(edit world, vec2(170, 120), 5) }
  world
}

test "no tool that's used clear of the wax changes what's said of it, or where it's admired" {
  set_time_limit(120s)
  (tool, is_sealed) = (each(Tool.needle, :taper, :signet, :graver, :lamp), each(false, true))
  var touched = with_a_drop(is_sealed), left_alone = with_a_drop(is_sealed)
  touched.hear(:pick_tool(tool))
  for at in [vec2(0, 0), vec2(60, 150), vec2(264, 10)] {
    hold(edit touched, at, 3)
    run_for(edit left_alone, 3)
    expect touched.status().report == left_alone.status().report
    expect touched.letter.focus() == left_alone.letter.focus()
  }
}

// ## Whose letter it is

// The writer has left one drop in the middle of the envelope.
fn with_writers_drop() -> World {
  var world = World.new(Layout {})
  world.hand_to(:writer)
  hold(edit world, envelope.center, 0)
  run_for(edit world, 25)
  world
}

test "a letter is the visitor's once they've dripped on it, or used a tool on its wax" {
  set_time_limit(120s)
  (worker, tool, is_on_wax) = (each(Person.all), each(Tool.all), each(false, true))
  var world = with_writers_drop()
  world.hand_to(worker)
  world.hear(:pick_tool(tool))
  hold(edit world, if is_on_wax { envelope.center } else { vec2(60, 150) }, 0)

  // It makes no difference who sends it.
  world.hand_to(:visitor)
  world.hear(:send)
  is_worked = tool == :stick or (is_on_wax and tool is :needle | :taper | :signet)
  expect (world.post.kept[0].owner == :visitor) == (worker == :visitor and is_worked)
  expect world.owner == :writer
}

test "a needle or a taper that's dragged onto the wax makes the letter the visitor's" {
  var world = with_writers_drop()
  world.hand_to(:visitor)
  world.hear(:pick_tool(each(Tool.needle, :taper)))
  world.hear(:point(vec2(60, 92)))
  world.hear(:press)
  run_for(edit world, 2)
  expect world.owner == :writer
  world.hear(:point(envelope.center))
  run_for(edit world, 12)
  expect world.owner == :visitor
}

// ## Engraving

fn at_bench(inputs: [Input]) -> World {
  var world = World.new(Layout {})
  world.hear(:pick_tool(:graver))
  for input in inputs { world.hear(input) }
  world
}

// Makes one stroke through these places on the face.
fn draw(edit world: World, places: [Vec2]) {
  for k, place in places {
    world.hear(:point(envelope.center + place * engraver.magnification))
    if k == 0 { world.hear(:press) }
  }

  world.hear(:release)
}

// How far the wax under a place on the face stands above the flat of the seal, in cells.
fn relief_at(wax: picture.Picture, x: Int, y: Int) -> F32 {
  number_at(wax, 132 + x, 92 + y, picture.height_slot)
    - number_at(wax, 132, 92 + 33, picture.height_slot)
}

test "each graver cuts wider than the last, and all three lines show in a crisp seal" {
  set_time_limit(240s)
  var world = at_bench([:pick_design(:blank), :pick_symmetry(:free)])
  var widths = List<Int>()
  for (width, x) in [(Width.fine, -16), (Width.medium, 0), (Width.broad, 16)] {
    world.hear(:pick_width(width))
    draw(edit world, [vec2(F32(x), -20), vec2(F32(x), 20)])
    middle = engraving.radius * engraving.side + engraving.radius + x
    grooves = world.bench().face().grooves[middle - 7..middle + 7]
    widths.push(grooves.count(groove => groove > 0))

    // These are the depths across a Medium line.
    if width == :medium { expect grooves[5..9] == [556, 895, 895, 556] }
  }

  expect widths == [2, 4, 8]
  make_seal(edit world, envelope.center)
  wax = world.letter.picture()
  for x in [-16, 0, 16] {
    expect relief_at(wax, x, 0) > 0.7 and relief_at(wax, x + 8, 0).abs() < 0.2
  }
}

test "one pass of the burnisher rubs out a line and its mirror image, and Undo brings both back" {
  var world = at_bench([:pick_design(:blank)])
  draw(edit world, [vec2(-15, -15), vec2(-18, 15)])
  lines = copy world.bench().face()
  world.hear(:pick_tip(:burnisher))
  world.hear(:pick_width(:broad))
  draw(edit world, [vec2(-14, -16), vec2(-17, 0), vec2(-19, 14)])
  expect world.bench().face() == Engraving.blank() and lines != Engraving.blank()
  world.hear(:undo)
  expect world.bench().face() == lines
}

test "burnishing the whole face leaves a Blank, and doing so again is no step" {
  var world = at_bench([:pick_tip(:burnisher), :pick_width(:broad)])
  zigzag = List.filled_by(45, k => vec2(if k % 2 == 0 { -43 } else { 43 }, F32(k * 2 - 44)))
  for _ in 0..2 {
    draw(edit world, zigzag)
    expect world.bench().face() == Engraving.blank()
  }

  world.hear(:undo)
  expect world.bench().face() == Design.flower.engraved() and not world.status().can_undo
}

test "initials replace the design whatever the symmetry, seal crisply, and are one step of Undo" {
  set_time_limit(600s)
  letters = Initials.read(each("j r", "I", "A&B", "WWW"))
  var world = at_bench([:pick_symmetry(:rosette), :cut_initials(letters)])
  make_seal(edit world, envelope.center)
  expect world.bench().face() == letters.engraved() and world.status().report.stage == :crisp

  // The wax stands up in the letters' strokes, and is flat between them.
  wax = world.letter.picture()
  for y in -28..28 {
    for x in -28..28 {
      groove =
        world.bench().face().grooves[(y + engraving.radius) * engraving.side + x + engraving.radius]
      if groove > 500 { expect relief_at(wax, x, y) > 0.7 }
      if groove == 0 { expect relief_at(wax, x, y) < 0.2 }
    }
  }

  world.hear(:undo)
  expect world.bench().face() == Design.flower.engraved() and not world.status().can_undo
}

test "initials can be engraved further" {
  letters = Initials.read("I")
  var world = at_bench([:cut_initials(letters)])
  draw(edit world, [vec2(-20, 0)])
  plain = letters.engraved()
  expect world.bench().face() != plain
  for k, groove in world.bench().face().grooves { expect groove >= plain.grooves[k] }
}

fn with_a_hard_i() -> World {
  var world = at_bench([:pick_signet(2), :cut_initials(Initials.read("I"))])
  make_seal(edit world, envelope.center)
  while world.status().report.softness > 0 { world.step() }
  world
}

test "the chosen signet is the one that's pressed, and its seal is unchanged by choosing another" {
  set_time_limit(240s)
  var world = with_a_hard_i(), left_alone = with_a_hard_i()
  (before, wax) = (world.status(), world.letter.picture())

  // The Flower, which is on signet 1, has a petal where the I is flat.
  expect before.report.stage == :crisp and relief_at(wax, 0, 7) > 1 and relief_at(wax, 20, 0) < 0.2
  for input in [Input.pick_tool(:graver), :pick_signet(1)] { world.hear(input) }
  run_for(edit world, 30)
  run_for(edit left_alone, 30)
  expect world.status().report == before.report and world.status().counts == before.counts
  expect world.letter.picture() == left_alone.letter.picture()
}

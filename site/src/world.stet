// The desk and what's on it, and what the hand does to them.
import shading { Camera2d, Vec2, mix }
import ./bench { Bench, Place }
import ./colors { Color }
import ./designs { Design }
import ./engraver { Cutter, Symmetry, Tip, Width }
import ./engraving
import ./envelope
import ./hand { Hand, Person, Tool }
import ./initials { Initials }
import ./layout { Layout }
import ./letter { Letter }
import ./light { Lamp }
import ./oil_lamp
import ./opening
import ./post { Post }
import ./props { Props }
import ./report { Report }
import ./rod { Rod }
import ./sticks { Dripper }
import ./stirring
import ./wax

// What can be done at the desk. A place is in cells from the envelope's top left corner.
pub type Input =
  | point(Vec2)
  | press
  | release
  | pick_color(Color)
  | pick_tool(Tool)
  | pick_signet(Place)
  | pick_design(Design)
  | cut_initials(Initials)
  | pick_symmetry(Symmetry)
  | pick_tip(Tip)
  | pick_width(Width)
  | undo
  | redo
  | gild
  | send

// Whether this comes from one of the engraving controls.
pub table Input.is_for_bench(self) -> Bool {
  :pick_design(_) or :cut_initials(_) or :undo or :redo => true
  :pick_signet(_) or :pick_symmetry(_) or :pick_tip(_) or :pick_width(_) => true
  :point(_) or :press or :release or :pick_color(_) or :pick_tool(_) => false
  :gild or :send                                        => false
}

// What the page shows in words. `counts` has the specks of each color on the envelope, and `signet`
// is the one that the visitor has chosen, even while the writer works.
pub data Status {
  tool: Tool,
  color: Color,
  cutter: Cutter,
  signet: Place,
  can_undo: Bool,
  can_redo: Bool,
  can_gild: Bool,
  counts: List<Int>,
  report: Report,
}

// `closeness` goes from 0 to 1 as the view closes in on the place that's `admired`, and
// `bench_room` as it makes way for engraving. `worker` is whose hand is at the desk, and `owner` is
// whose letter is on it.
pub type World {
  pub readonly layout: Layout,
  pub readonly letter: Letter,
  pub readonly lamp: Lamp,
  pub readonly props: Props,
  pub readonly visitors_bench: Bench,
  writers_bench: Bench = Bench.new(),
  pub readonly post: Post = Post.new(),
  pub readonly time: F64 = 0.0,
  pub readonly worker: Person = :visitor,
  pub readonly owner: Person = :writer,
  hand: Hand = Hand {},
  dripper: Dripper = Dripper.new(),
  needle_at: Vec2 = Vec2.zero(),
  admired: Vec2 = envelope.center,
  pub readonly closeness: F32 = 0,
  bench_room: F32 = 0,
}
  // Nothing that the writer does makes a letter the visitor's, or touches the visitor's keepsakes.
  claim every method except [hand_to, bring_back] {
    @worker == old @worker
      and if @worker == :writer and old @owner == :writer {
        @owner == :writer and identical(@post.visitors(), (old @post).visitors())
      }
  }
  // Nor does it touch the visitor's bench.
  claim every method {
    if old @worker == :writer { identical(@visitors_bench, old @visitors_bench) }
  }

// The visitor's letter, while it's off the desk. `color` is that of the stick that they last chose.
pub type Aside { letter: Letter, number: Int, dripper: Dripper, color: Color }

pub spec fn World.is_pressing(self) -> Bool { @hand.grip is :pressing(_) }

pub spec fn World.has_in_hand(self, tool: Tool) -> Bool { @hand.tool == tool }

pub spec fn World.has_on_desk(self, aside: Aside) -> Bool {
  @owner == :visitor
    and @post.number == aside.number
    and identical(@letter, aside.letter)
    and identical(@dripper, aside.dripper)
}

pub fn World.new(layout: Layout, take visitors_bench: Bench = Bench.new()) -> World {
  World {
    layout,
    visitors_bench,
    letter: letter.blank(0),
    lamp: Lamp { at: layout.lamp_home() },
    props: Props.new(layout),
  }
}

pub fn World.show_sample(edit self) { @letter = opening.sealed(@writers_bench.face()) }

// The bench of whoever is at the desk.
pub fn World.bench(self) -> read Bench {
  if @worker == :visitor { @visitors_bench } else { @writers_bench }
}

fn World.at_bench(edit self, work: fn(edit Bench)) {
  if @worker == :visitor { work(edit @visitors_bench) } else { work(edit @writers_bench) }
}

pub fn World.resize(edit self, layout: Layout) {
  if layout.lamp_home() != @layout.lamp_home() { @lamp.at = layout.lamp_home() }
  @layout = layout
}

pub fn World.camera(self) -> Camera2d { @layout.camera_near(@admired, @closeness, @bench_room) }

fn World.counts(self) -> List<Int> { Color.all.map(color => @letter.count(color)) }

pub fn World.has_wax(self) -> Bool { @counts().sum() > 0 }

pub fn World.status(self) -> Status {
  Status {
    tool: @hand.tool,
    color: @hand.color,
    cutter: @bench().cutter,
    signet: @visitors_bench.chosen,
    can_undo: @bench().can_undo(),
    can_redo: @bench().can_redo(),
    can_gild: @letter.can_gild(),
    counts: @counts(),
    report: @letter.report(),
  }
}

// The rods from the lowest to the highest, which is the order to draw them in.
pub fn World.rods(self) -> List<Rod> {
  (@props.rods(@bench().cutter.tip) + @dripper.falling.map(drop => drop.rod())).sorted_by(
    rod => rod.lift
  )
}

// ## Input

pub fn World.hear(edit self, input: Input) {
  match input {
    :point(at) => @point(at)
    :press => @press()
    :release => @release()
    :pick_color(color) => {
      @take_up(:stick)
      @hand.color = color
    }
    :pick_tool(tool) => @take_up(tool)
    :pick_signet(place) => @pick_signet(place)
    :pick_design(design) => @at_bench(bench => bench.replace_face(design.engraved()))
    :cut_initials(initials) => @at_bench(bench => bench.replace_face(initials.engraved()))
    :pick_symmetry(symmetry) => @at_bench(bench => bench.cutter.symmetry = symmetry)
    :pick_tip(tip) => @at_bench(bench => bench.cutter.tip = tip)
    :pick_width(width) => @at_bench(bench => bench.cutter.width = width)
    :undo => @at_bench(bench => bench.undo())
    :redo => @at_bench(bench => bench.redo())
    :gild => @gild()
    :send => @send()
  }
}

// Whoever was at the desk lets go before the other's hand comes.
pub fn World.hand_to(edit self, worker: Person, tool: Tool = :stick) {
  claim @has_in_hand(tool) and @letter.has_gold_of(old @letter)
  claim @worker == worker and @owner == old @owner and identical(@post, old @post)
  claim identical(@dripper, old @dripper)
    and (identical(@letter, old @letter) or (old self).is_pressing())
  claim @visitors_bench.has_designs_of(old @visitors_bench)

  @take_up(tool)
  @worker = worker
}

fn World.take_up(edit self, tool: Tool) {
  @release()
  @hand.tool = tool
}

// The rest of a stroke wasn't meant for the next signet, so the graver is lifted.
fn World.pick_signet(edit self, place: Place) {
  if @is_engraving() { @release() }
  @at_bench(bench => bench.choose(place))
}

fn World.is_engraving(self) -> Bool { @hand.tool == :graver and @hand.grip == :using_tool }

fn World.gild(edit self) {
  claim identical(self, World { ..old self, letter: @letter, owner: @owner })
  claim @letter.differs_only_in_gold(old @letter)
  claim if @worker == :visitor and (old @letter).can_gild() {
    @owner == :visitor
  } else {
    identical(self, old self)
  }

  if @worker == :writer or not @letter.can_gild() { return }
  @letter.gild()
  @owner = :visitor
}

// An envelope with no wax on it stays where it is.
fn World.send(edit self) {
  if not @has_wax() { return }
  @take_up(:stick)
  @post.send(@letter.picture(), @owner)
  _ = @clear_desk()
}

// Lays out a fresh envelope and fresh sticks, and returns what was there.
fn World.clear_desk(edit self) -> (Letter, Dripper) {
  @owner = :writer
  (replace(edit @letter, letter.blank(@post.number)), replace(edit @dripper, Dripper.new()))
}

// Takes the letter off the desk, if it's the visitor's.
pub fn World.put_aside(edit self) -> Aside? {
  claim @owner == :writer
  claim if old @owner == :visitor { result is some(aside) and (old self).has_on_desk(aside) }

  if @owner == :writer { return none }
  number = @post.number
  @post.slide_off(@letter.picture())
  (own, dripper) = @clear_desk()
  Aside { letter: own, number, dripper, color: @hand.color }
}

// The letter that's on the desk is discarded.
pub fn World.bring_back(edit self, take aside: Aside) {
  claim @has_on_desk(aside)

  Aside { letter: own, number, dripper, color } = take aside
  @post.bring_back(number)
  @letter = own
  @dripper = dripper
  @hand.color = color
  @owner = :visitor
}

fn World.point(edit self, at: Vec2) {
  from = replace(edit @hand.at, at)
  if @is_engraving() { @at_bench(bench => bench.cut(from, at)) }
}

fn World.is_at_lamp(self) -> Bool {
  @hand.tool == :lamp or (@hand.at - @lamp.at).length() < oil_lamp.radius
}

// Whether a press would use the tool that's in the hand.
pub fn World.is_at_letter(self) -> Bool { envelope.has(@hand.at) and not @is_at_lamp() }

fn World.press(edit self) {
  @release()
  if @is_at_lamp() {
    @hand.grip = :moving_lamp
  } else if @is_at_letter() {
    @begin_using_tool()
  } else {
    props.pick_up(edit @hand, @layout)
  }
}

// A tap may be over before the next step, so it has its effect at once.
fn World.begin_using_tool(edit self) {
  @hand.grip = if @hand.tool == :signet { :pressing(@hand.at) } else { :using_tool }
  match @hand.tool {
    :stick => {
      @dripper.shake()
      @drip()
    }
    :signet => @letter.set_signet(@bench().face(), @hand.at)
    :needle => @needle_at = @hand.at
    :taper => @letter.warm(@hand.at)
    :graver => @point(@hand.at)
    :lamp => {}
  }

  @notice_touch()
}

// The needle, the taper and the signet only make a letter the visitor's if they reach its wax.
fn World.notice_touch(edit self) {
  if @worker == :writer or @owner == :visitor { return }
  (at, reach) = match @hand.grip {
    :pressing(center) => (center, F32(engraving.radius))
    :using_tool if @hand.holds(:needle) => (@needle_at, stirring.radius)
    :using_tool if @hand.holds(:taper) => (@hand.at, letter.flame_radius)
    else => return
  }

  if @letter.has_wax_near(at, reach) { @owner = :visitor }
}

fn World.release(edit self) {
  if @hand.grip is :pressing(_) { @letter.lift_signet() }
  @at_bench(bench => bench.end_stroke())
  @hand.grip = :open
}

// ## Time

// Moves the world on by a sixtieth of a second.
pub fn World.step(edit self) {
  @time += 1.0 / 60.0
  @move_view()
  @move_lamp()
  if @hand.grip == :using_tool and envelope.has(@hand.at) { @go_on_using_tool() }
  for drop in @dripper.step() { @letter.drip(drop.color, drop.target) }
  @letter.step()
  @notice_touch()
  @post.step()
  @props.follow(@hand, @layout, @counts())
}

// The lamp keeps its place in the window as the view closes in and draws back.
fn World.move_view(edit self) {
  lamp_in_window = (@lamp.at - @camera().top_left) / @camera().size
  @admired = @admired.mix(@letter.focus(), 0.06)
  @closeness = mix(@closeness, if @hand.tool == :lamp { 1 } else { 0 }, 0.06)
  @bench_room = mix(@bench_room, if @hand.tool == :graver { 1 } else { 0 }, 0.25)
  @lamp.at = @camera().top_left + lamp_in_window * @camera().size
}

// The lamp never leaves the window, where it would be out of reach.
fn World.move_lamp(edit self) {
  if @hand.grip == :moving_lamp { @lamp.at = @lamp.at.mix(@hand.at, 0.3) }
  Camera2d { top_left, size } = @camera()
  @lamp.at = @lamp.at.max(top_left + 8).min(top_left + size - 8)
}

fn World.go_on_using_tool(edit self) {
  match @hand.tool {
    :stick => @drip()
    :needle => @stir()
    :taper => @letter.warm(@hand.at)
    :signet | :graver | :lamp => {}
  }
}

// The needle trails the hand a little, which smooths its path.
fn World.stir(edit self) {
  behind = @hand.at - @needle_at
  next = @needle_at + behind.normalize_or_zero() * min(behind.length() * 0.4, 7)
  @letter.stir(@needle_at, next)
  @needle_at = next
}

fn World.drip(edit self) {
  if @letter.count(@hand.color) >= wax.stick_specks { return }
  @dripper.drip(@hand.color, @hand.at)
  if @worker == :visitor { @owner = :visitor }
}

// Decides whose hand is at the desk: the letter writer's, or the visitor's.
import shading { Vec2, vec2 }
import ./bench { Bench }
import ./engraving { Engraving }
import ./layout { Layout }
import ./script
import ./world { Aside, Input, World }
import ./writer { Writer }

// `pointer` is where the visitor's pointer is, which only matters once they take over. A letter or
// a signet of their own waits here while the writer works, out of the world's reach. They have
// their own design once they've changed the signet, or been handed the one that was kept.
pub type Session {
  pub readonly world: World,
  writer: Writer? = none,
  pointer: Vec2 = vec2(-1, -1),
  letter_aside: Aside? = none,
  bench_aside: Bench? = none,
  has_own_design: Bool = false,
  design_to_keep: Engraving? = none,
}

pub fn Session.new(layout: Layout) -> Session {
  var world = World.new(layout)
  world.show_sample()
  world.hand_to(:writer)
  Session { world, writer: Writer.new([:pause(70)] + script.admire()) }
}

pub fn Session.resize(edit self, layout: Layout) { @world.resize(layout) }

pub fn Session.is_watching(self) -> Bool { @writer is not none }

// Hands the desk to the writer, or takes it back.
pub fn Session.watch(edit self, is_wanted: Bool) {
  if is_wanted == @is_watching() { return }
  @world.hand_to(if is_wanted { :writer } else { :visitor })
  @world.hear(:point(@pointer))
  if is_wanted {
    @notice_design()
    if @has_own_design { @bench_aside = @world.bench }
    @letter_aside = @world.put_aside()
    @writer = @next_writer()
  } else {
    if @letter_aside.take() is some(aside) { @world.bring_back(aside) }
    if @bench_aside.take() is some(own) {
      @world.bench = own
      @has_own_design = true
    } else {
      @world.bench.forget_history()
    }

    @writer = none
  }
}

fn Session.next_writer(self) -> Writer {
  number = if @world.has_wax() { @world.post.next_number } else { @world.post.number }
  Writer.new(script.for_letter(number, @world.lamp.at, @world.layout.lamp_home()))
}

// Moving the pointer doesn't disturb the writer, but anything else takes over.
pub fn Session.hear(edit self, input: Input) {
  was_aside = @letter_aside is not none
  if input is :point(at) { @pointer = at } else { @watch(false) }
  if @is_watching() { return }

  // What takes over wasn't meant for a letter that the visitor couldn't see.
  if was_aside and (input is :send or (input is :press and @world.is_at_letter())) { return }
  @world.hear(input)
  @notice_design()
}

fn Session.notice_design(edit self) {
  if not @world.bench.take_change() { return }
  @has_own_design = true
  @design_to_keep = @world.bench.face
}

// The visitor's design, if they've changed it since this was last asked.
pub fn Session.take_design_to_keep(edit self) -> Engraving? { @design_to_keep.take() }

// What the browser has kept is handed over when the visitor next takes over, unless they have a
// design here by then.
pub fn Session.offer_design(edit self, kept: Engraving?) {
  if not @has_own_design { @bench_aside = kept.map(face => Bench.of(face)) }
}

pub fn Session.step(edit self) {
  if @writer?.is_done() == true { @writer = @next_writer() }
  if edit @writer is some(writer) {
    for input in writer.step(@world.letter.report().softness) { @world.hear(input) }
  }

  @world.step()
}

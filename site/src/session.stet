// Decides whose hand is at the desk: the letter writer's, or the visitor's.
import shading { Vec2, vec2 }
import ./bench { Bench }
import ./layout { Layout }
import ./script
import ./world { Input, World }
import ./writer { Writer }

// `pointer` is where the visitor's pointer is, which only matters once they take over. If
// they've changed the signet, theirs is `put_aside` while the writer works.
pub type Session {
  pub readonly world: World,
  writer: Writer? = none,
  pointer: Vec2 = vec2(-1, -1),
  put_aside: Bench? = none,
}

pub fn Session.new(layout: Layout) -> Session {
  var world = World.new(layout)
  world.show_sample()
  world.hand_to(:writer)
  Session { world, writer: Writer.new([:pause(70)] + script.admire()) }
}

pub fn Session.resize(edit self, layout: Layout) { @world.resize(layout) }

pub fn Session.is_watching(self) -> Bool { @writer is not none }

// Hands the desk to the writer, or takes it back.
pub fn Session.watch(edit self, is_wanted: Bool) {
  if is_wanted == @is_watching() { return }
  @world.hand_to(if is_wanted { :writer } else { :visitor })
  @world.hear(:point(@pointer))
  if is_wanted {
    if @world.bench.can_undo() or @world.bench.can_redo() { @put_aside = @world.bench }
    @writer = @next_writer()
  } else {
    if @put_aside.take() is some(own) { @world.bench = own } else { @world.bench.forget_history() }
    @writer = none
  }
}

fn Session.next_writer(self) -> Writer {
  number = @world.post.number + (if @world.has_wax() { 1 } else { 0 })
  Writer.new(script.for_letter(number, @world.lamp.at, @world.layout.lamp_home()))
}

// Moving the pointer doesn't disturb the writer, but anything else takes over.
pub fn Session.hear(edit self, input: Input) {
  if input is :point(at) { @pointer = at } else { @watch(false) }
  if not @is_watching() { @world.hear(input) }
}

pub fn Session.step(edit self) {
  if @writer?.is_done() == true { @writer = @next_writer() }
  if edit @writer is some(writer) {
    for input in writer.step(@world.letter.report().softness) { @world.hear(input) }
  }

  @world.step()
}

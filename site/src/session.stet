// Decides whose hand is at the desk: the letter writer's, or the visitor's.
import shading { Vec2, vec2 }
import ./bench { Bench }
import ./hand { Tool }
import ./layout { Layout }
import ./script
import ./world { Aside, Input, World }
import ./writer { Writer }

// `pointer` is where the visitor's pointer is, which only matters once they take over. A letter of
// their own waits here while the writer works, out of the world's reach.
pub type Session {
  pub readonly world: World,
  writer: Writer? = none,
  pointer: Vec2 = vec2(-1, -1),
  letter_aside: Aside? = none,
}
  // The writer never works on the visitor's letter, or at their bench.
  claim if @writer is not none { @world.worker == :writer and @world.owner == :writer }
  claim if @writer is none { @world.worker == :visitor and @letter_aside is none }
  // However long they watch, what's theirs is untouched.
  claim every pub method {
    if old @writer is not none and @writer is not none {
      identical(@letter_aside, old @letter_aside)
        and identical(@world.post.visitors(), (old @world).post.visitors())
        and identical(@world.visitors_bench, (old @world).visitors_bench)
    }
  }

pub fn Session.new(layout: Layout, take bench: Bench = Bench.new()) -> Session {
  var world = World.new(layout, visitors_bench: bench)
  world.show_sample()
  world.hand_to(:writer)
  Session { world, writer: Writer.new([:pause(70)] + script.admire()) }
}

pub fn Session.resize(edit self, layout: Layout) { @world.resize(layout) }

pub fn Session.is_watching(self) -> Bool { @writer is not none }

// Hands the desk to the writer, or takes it back. Whoever comes has `tool` in hand.
pub fn Session.watch(edit self, is_wanted: Bool, tool: Tool = :stick) {
  claim @is_watching() == is_wanted and identical(@world.post.kept, (old @world).post.kept)

  // What's the visitor's is put aside as it was, unless they first have to lift the signet from it.
  claim if is_wanted and old @world.owner == :visitor {
    @letter_aside is some(aside) and ((old @world).has_on_desk(aside) or (old @world).is_pressing())
  }

  claim @world.visitors_bench.has_designs_of((old @world).visitors_bench)

  // It's handed back as it was put aside.
  claim if not is_wanted and old @letter_aside is some(aside) { @world.has_on_desk(aside) }
  claim if not is_wanted and old @writer is not none {
    identical(@world.bench(), (old @world).visitors_bench) and @world.has_in_hand(tool)
  }

  if is_wanted == @is_watching() { return }
  @world.hand_to(if is_wanted { :writer } else { :visitor }, tool: tool)
  @world.hear(:point(@pointer))
  if is_wanted {
    @letter_aside = @world.put_aside()
    @writer = next_writer(@world)
  } else {
    if @letter_aside.take() is some(aside) { @world.bring_back(aside) }
    @writer = none
  }
}

fn next_writer(world: World) -> Writer {
  number = if world.has_wax() { world.post.next_number } else { world.post.number }
  Writer.new(script.for_letter(number, world.lamp.at, world.layout.lamp_home()))
}

// Moving the pointer doesn't disturb the writer, but anything else takes over.
pub fn Session.hear(edit self, input: Input) {
  claim if input is :press | :send | :gild and old @letter_aside is some(aside) {
    @world.has_on_desk(aside)
  }

  claim if old @is_watching() and input is :gild {
    not @is_watching()
      and (old @letter_aside is not none
        or (@world.owner == :writer and @world.letter.has_gold_of((old @world).letter)))
  }

  claim if old @is_watching() and input.is_for_bench() {
    not @is_watching()
      and @world.has_in_hand(:graver)
      and identical(@world.visitors_bench, (old @world).visitors_bench)
  }

  if input is :point(at) { @pointer = at }
  if @is_watching() {
    if input is :point(_) { return }
    was_aside = @letter_aside is not none
    @watch(false, tool: if input.is_for_bench() { :graver } else { :stick })
    prove if old @letter_aside is some(aside) { @world.has_on_desk(aside) }
    if @only_takes_over(input, was_aside) { return }
  }

  @world.hear(input)
}

// An input that has just taken over does nothing more if it would act on something that the visitor
// couldn't see or hadn't chosen: their own signet, their letter if it `was_aside`, or any seal.
fn Session.only_takes_over(self, input: Input, was_aside: Bool) -> Bool {
  match input {
    :gild => true
    :send => was_aside
    :press => was_aside and @world.is_at_letter()
    else => input.is_for_bench()
  }
}

pub fn Session.step(edit self) {
  if @writer?.is_done() == true { @writer = next_writer(@world) }
  if edit @writer is some(writer) {
    for input in writer.step(@world.letter.report().softness) { @world.hear(input) }
  }

  @world.step()
}

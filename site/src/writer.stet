// The letter writer, who works at the desk until someone takes over. The writer has no powers of
// their own, and only gives the same input that a pointer and the buttons do.
import shading { Vec2, smoothstep }
import ./envelope
import ./world { Input }

// `reach` eases in and out, and `trace` keeps a steady speed, for the pieces of a curve.
pub type Act =
  | give(Input)
  | reach(to: Vec2, steps: Int)
  | trace(to: Vec2, steps: Int)
  | pause(steps: Int)
  | wait_for(softness: F32)

// `from` is where the hand was when the current act began, and `elapsed` is the steps since then.
pub type Writer { acts: List<Act>, next: Int = 0, from: Vec2 = envelope.center, elapsed: Int = 0 }

pub fn Writer.new(acts: List<Act>) -> Writer { Writer { acts } }

pub fn Writer.is_done(self) -> Bool { @next >= @acts.size }

// The input for one step, given how soft the wax is.
pub fn Writer.step(edit self, softness: F32) -> List<Input> {
  var inputs = List<Input>()
  while @acts.get(@next) is some(:give(input)) {
    inputs.push(input)
    @next += 1
  }

  act = @acts.get(@next) else return inputs
  @elapsed += 1
  is_over = match act {
    :give(_) => true
    :reach(to, steps) => @glide(edit inputs, to, smoothstep(0, F32(steps), F32(@elapsed)))
    :trace(to, steps) => @glide(edit inputs, to, F32(@elapsed) / F32(steps))
    :pause(steps) => @elapsed >= steps
    :wait_for(wanted) => softness <= wanted
  }

  if is_over { (@next, @elapsed) = (@next + 1, 0) }
  inputs
}

// Returns true once the hand has arrived.
fn Writer.glide(edit self, edit inputs: List<Input>, to: Vec2, progress: F32) -> Bool {
  inputs.push(:point(@from.mix(to, progress)))
  if progress >= 1 { @from = to }
  progress >= 1
}

// The page: it passes input to the world, steps it 60 times a second, and draws it on each frame.
import browser
import gpu
import graphics
import shading { Camera2d, Vec2, saturate, vec2 }
import site
import ./advice { Advice }
import ./arrows { Crosshair }
import ./controls { EngravingBar, Tally, Toolbar }
import ./envelope
import ./keeping { Unkept }
import ./layout { Layout }
import ./pointers { Gesture, Pointer, Pointers }
import ./scene { Scene }
import ./session { Session }
import ./world { Input, Status }

// The wax is most of the work, so it runs as Wasm.
const config = site.Config { wasm: ["site/src/letter"] }

const step_seconds = 1.0 / 60.0

var screen: HTMLCanvasElement? = none
var has_gpu: Bool? = none
var is_gpu_new = false
var status: Status? = none
var is_watching = false

// Until the desk has been drawn there's no camera, and so nothing to point at.
var camera: Camera2d? = none

// Input waits here for the next frame.
var inbox: List<Input> = []
var wants_to_watch: Bool? = none

var pointers = Pointers.new()

// Where the arrow keys have brought the hand, and whether they're in use.
var keyed_at = envelope.center
var is_keying = false

fn hear(pointer: Pointer, gesture: Gesture) { @inbox.append(@pointers.hear(pointer, gesture)) }

fn place_of(event: PointerEvent) -> Vec2? {
  Camera2d { top_left, size } = try @camera
  (x, y) = (event.x / max(event.width, 1.0), event.y / max(event.height, 1.0))
  top_left + vec2(saturate(F32(x)), saturate(F32(y))) * size
}

fn press(event: PointerEvent) {
  at = place_of(event) else return
  @is_keying = false
  if event.button == 0 { hear(:device(event.id), :press_at(at)) }
}

// An arrow key works anywhere but in a field, and brings the focus to the desk, where Space
// presses.
fn move_by_key(event: KeyEvent) {
  seen = @camera else return
  if event.in_text_field or event.ctrl or event.alt or event.meta { return }
  step = arrows.step_of(event.key, event.shift) else return
  event.prevent_default()
  Window.focus("desk")
  @is_keying = true
  @keyed_at = arrows.kept_in(seen, arrows.kept_in(seen, @keyed_at) + step)
  hear(:keys, :move_to(@keyed_at))
}

fn press_by_key(event: KeyEvent) {
  seen = @camera else return
  if event.key != " " or event.repeat { return }
  @is_keying = true
  hear(:keys, :press_at(arrows.kept_in(seen, @keyed_at)))
}

fn leave_desk() {
  @is_keying = false
  hear(:keys, :release)
}

fn layout_of(canvas: HTMLCanvasElement) -> Layout {
  height = F32(max(canvas.client_height, 1))
  Layout { aspect: F32(max(canvas.client_width, 1)) / height, height }
}

// A browser may take its GPU away, as after a long sleep, and then have none for a while.
task find_gpu {
  loop {
    @has_gpu = await gpu.start()
    if @has_gpu == true {
      @is_gpu_new = true
      await gpu.lost()
      @has_gpu = none
    }

    await sleep(2s)
  }
}

// The world isn't on the GPU, so it outlasts the loss of one, and waits for the next.
task play {
  run while @screen is some(canvas)

  var session = Session.new(layout_of(canvas), bench: keeping.load()), scene: Scene? = none
  var last_frame = await Window.next_frame(), unspent = step_seconds / 4.0
  loop {
    now = await Window.next_frame()

    // Steps are all the same length. A hidden tab gets no frames, so the gap is limited.
    unspent = min(unspent + (now - last_frame) / 1000.0, 4.25 * step_seconds)
    last_frame = now
    for input in replace(edit @inbox, []) { session.hear(input) }
    if @wants_to_watch.take() is some(is_wanted) { session.watch(is_wanted) }
    keeping.save(session.world.visitors_bench)

    if replace(edit @is_gpu_new, false) { scene = none }
    if @has_gpu != true { continue }

    session.resize(layout_of(canvas))
    while unspent >= step_seconds {
      session.step()
      unspent -= step_seconds
    }

    (@camera, @status) = (session.world.camera(), session.world.status())
    @is_watching = session.is_watching()
    graphics.resize_to_display(canvas, most_pixels: 2_600_000)
    if scene is none { scene = Scene.new() }
    if edit scene is some(ready) { ready.draw(session.world, canvas) }
  }
}

view Page() {
  <main
    class="dark"
    class.close={@status?.tool == :lamp}
    class.engraving={@status?.tool == :graver}
    class.keying={@is_keying}
    on.keydown={move_by_key(event)}
  >
    <canvas
      id="desk"
      role="application"
      tabindex="0"
      aria-label="An envelope on a desk, under a lamp"
      aria-describedby="keys"
      on.mount={@screen = element}
      on.pointerdown={press(event)}
      on.pointermove={if place_of(event) is some(at) { hear(:device(event.id), :move_to(at)) }}
      on.pointerup={hear(:device(event.id), :release)}
      on.pointercancel={hear(:device(event.id), :release)}
      on.keydown={press_by_key(event)}
      on.keyup={if event.key == " " { hear(:keys, :release) }}
      on.blur={leave_desk()}
    ></canvas>
    if @camera is some(camera) { <Crosshair camera={camera} at={@keyed_at}/> }
    <header>
      <h1>"Press the Seal"</h1>
      if @status is not none {
        <button on.click={@wants_to_watch = not @is_watching}>
          if @is_watching { "Take over from the writer" } else { "Watch the writer" }
        </button>
      }
    </header>
    if @status is some(status) {
      <Tally status={status}/>
      <footer>
        <div class="notes">
          <p id="keys">"Arrow keys move your hand, finely with Shift. Hold Space to press."</p>
          if status.tool == :graver and not @is_watching { <Unkept place={status.signet}/> }
        </div>
        <Advice tool={status.tool} tip={status.cutter.tip} report={status.report}/>
        if status.tool == :graver and keeping.drawer is some(drawer) {
          <EngravingBar
            status={status}
            faces={drawer.faces}
            is_watching={@is_watching}
            on.input={@inbox.push(value)}
          />
        }
        <Toolbar status={status} on.input={@inbox.push(value)}/>
      </footer>
    }
    if @has_gpu == false {
      <p id="no-gpu" role="alert">"This page needs a browser that has WebGPU."</p>
    }
  </main>
}

// The page: it passes input to the world, steps it 60 times a second, and draws it on each frame.
import browser
import gpu
import graphics
import shading { Camera2d, Vec2, saturate, vec2 }
import site
import ./advice { Advice }
import ./controls { EngravingBar, Tally, Toolbar }
import ./layout { Layout }
import ./pointers { Gesture, Pointers }
import ./scene { Scene }
import ./session { Session }
import ./world { Input, Status }

// The wax is most of the work, so it runs as Wasm.
const config = site.Config { wasm: ["site/src/letter"] }

const step_seconds = 1.0 / 60.0

var screen: HTMLCanvasElement? = none
var has_gpu: Bool? = none
var is_gpu_new = false
var status: Status? = none
var is_watching = false

// Until the desk has been drawn there's no camera, and so nothing to point at.
var camera: Camera2d? = none

// Input waits here for the next frame.
var inbox: List<Input> = []
var wants_to_watch: Bool? = none

var pointers = Pointers.new()

fn hear(event: PointerEvent, gesture: Gesture) { @inbox.append(@pointers.hear(event.id, gesture)) }

fn place_of(event: PointerEvent) -> Vec2? {
  Camera2d { top_left, size } = try @camera
  (x, y) = (event.x / max(event.width, 1.0), event.y / max(event.height, 1.0))
  top_left + vec2(saturate(F32(x)), saturate(F32(y))) * size
}

fn layout_of(canvas: HTMLCanvasElement) -> Layout {
  Layout { aspect: F32(max(canvas.client_width, 1)) / F32(max(canvas.client_height, 1)) }
}

// A browser may take its GPU away, as after a long sleep, and then have none for a while.
task find_gpu {
  loop {
    @has_gpu = await gpu.start()
    if @has_gpu == true {
      @is_gpu_new = true
      await gpu.lost()
      @has_gpu = none
    }

    await sleep(2s)
  }
}

// The world isn't on the GPU, so it outlasts the loss of one, and waits for the next.
task play {
  run while @screen is some(canvas)

  var session = Session.new(layout_of(canvas)), scene: Scene? = none
  var last_frame = await Window.next_frame(), unspent = step_seconds / 4.0
  loop {
    now = await Window.next_frame()

    // Steps are all the same length. A hidden tab gets no frames, so the gap is limited.
    unspent = min(unspent + (now - last_frame) / 1000.0, 4.25 * step_seconds)
    last_frame = now
    for input in replace(edit @inbox, []) { session.hear(input) }
    if @wants_to_watch.take() is some(is_wanted) { session.watch(is_wanted) }
    if replace(edit @is_gpu_new, false) { scene = none }
    if @has_gpu != true { continue }

    session.resize(layout_of(canvas))
    while unspent >= step_seconds {
      session.step()
      unspent -= step_seconds
    }

    (@camera, @status) = (session.world.camera(), session.world.status())
    @is_watching = session.is_watching()
    graphics.resize_to_display(canvas, most_pixels: 2_600_000)
    if scene is none { scene = Scene.new() }
    if edit scene is some(ready) { ready.draw(session.world, canvas) }
  }
}

view Page() {
  <main class="dark" class.close={@status?.tool == :lamp}>
    <canvas
      role="img"
      aria-label="An envelope on a desk, under a lamp"
      on.mount={@screen = element}
      on.pointerdown={
        if event.button == 0 and place_of(event) is some(at) { hear(event, :press_at(at)) }
      }
      on.pointermove={if place_of(event) is some(at) { hear(event, :move_to(at)) }}
      on.pointerup={hear(event, :release)}
      on.pointercancel={hear(event, :release)}
    ></canvas>
    <header>
      <h1>"Press the Seal"</h1>
      if @status is not none {
        <button on.click={@wants_to_watch = not @is_watching}>
          if @is_watching { "Take over from the writer" } else { "Watch the writer" }
        </button>
      }
    </header>
    if @status is some(status) {
      <Tally status={status}/>
      <footer>
        <Advice tool={status.tool} report={status.report}/>
        if status.tool == :graver {
          <EngravingBar status={status} on.input={@inbox.push(value)}/>
        }
        <Toolbar status={status} on.input={@inbox.push(value)}/>
      </footer>
    }
    if @has_gpu == false {
      <p role="alert">"This page needs a browser that has WebGPU."</p>
    }
  </main>
}

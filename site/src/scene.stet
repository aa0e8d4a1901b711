// Draws the world, from the desk upward.
import browser
import gpu
import graphics { Frame, RenderPass, Texture, create_writable_texture }
import shading { Quad, Rgb, Rgba, Vec2, black, direction, mix, transparent }
import ./desk
import ./engraving
import ./envelope
import ./light { Lamp }
import ./oil_lamp
import ./post { Keepsake, Post, Sent }
import ./stamp
import ./surface { Surface }
import ./world { World }

// The textures, which last for as long as the GPU does. `kept` is by the letter's number.
pub type Scene { wax: Surface, face: Texture, kept: Map<Int, Surface> = Map() }

pub fn Scene.new() -> Scene {
  Scene { wax: Surface.new(), face: create_writable_texture(engraving.side, engraving.side) }
}

pub fn Scene.draw(edit self, world: World, canvas: HTMLCanvasElement) {
  @catch_up(world)
  var frame = Frame.new(canvas)
  (lamp, pixel_size) = (world.lamp, world.camera().size.y / F32(frame.height))
  lit = frame.render_to_texture(frame.width, frame.height, transparent, (edit pass) => {
    pass.camera = world.camera()
    pass.fill(pixel => desk.color_at(pixel.position_2d(), lamp))
    @draw_letters(edit pass, world.post, lamp, pixel_size)
    @draw_props(edit pass, world, pixel_size)
  })

  frame.render_to_screen(black, (edit pass) => pass.fill(pixel => {
    vignette = 1.08 - (pixel.uv - 0.5).length_squared() * 0.7
    light.develop(pixel.sample(lit, pixel.uv).rgb() * vignette)
  }))
}

fn Scene.catch_up(edit self, world: World) {
  @wax.show(world.letter.picture())
  stamp.show_face(@face, world.bench().face())
  @kept.retain((number, _) => {
    world.post.leaving?.number == number
      or world.post.kept.any(keepsake => keepsake.letter.number == number)
  })

  for keepsake in world.post.kept { @keep(keepsake.letter) }
  if world.post.leaving is some(sent) { @keep(sent) }
}

fn Scene.keep(edit self, sent: Sent) {
  if @kept.has(sent.number) { return }
  @kept[sent.number] = Surface.new()
  @kept[sent.number].show(sent.wax)
}

fn Scene.draw_letters(self, edit pass: RenderPass, letters: Post, lamp: Lamp, pixel_size: F32) {
  for keepsake in letters.kept {
    number = keepsake.letter.number
    opacity = if letters.leaving?.number == number { letters.progress() } else { 1 }
    draw_keepsake(edit pass, keepsake, @kept[number], opacity, lamp, pixel_size)
  }

  if letters.leaving?.number is some(number) {
    draw_envelope(edit pass, number, @kept[number], letters.leaving_offset(), lamp, pixel_size)
  }

  draw_envelope(edit pass, letters.number, @wax, letters.arriving_offset(), lamp, pixel_size)
}

fn draw_envelope(
  edit pass: RenderPass,
  number: Int,
  wax: Surface,
  offset: Vec2,
  lamp: Lamp,
  pixel_size: F32,
) {
  (paper, nearby) = (post.paper_of(number), Lamp { at: lamp.at - offset })
  pass.draw_quads(
    gpu.Buffer.of([envelope.center + offset]),
    :premultiplied,
    center => Quad.rectangle(center, envelope.size + 40, 0),
    (pixel, _) => sealed_envelope(pixel.position_2d() - offset, paper, wax, nearby, pixel_size),
  )
}

fn sealed_envelope(at: Vec2, paper: Rgb, wax: Surface, lamp: Lamp, pixel_size: F32) -> Rgba {
  exposure = wax.exposure(at, lamp)
  below = envelope.color_at(at, paper * wax.openness(at), lamp, exposure, pixel_size)
  above = wax.color_at(at, lamp, exposure, pixel_size)
  below.mix(above.rgb().opaque(), above.a)
}

// A keepsake is lit as if the real seal lay in its place.
fn draw_keepsake(
  edit pass: RenderPass,
  keepsake: Keepsake,
  wax: Surface,
  opacity: F32,
  lamp: Lamp,
  pixel_size: F32,
) {
  (place, (middle, scale)) = (keepsake.center(), keepsake.letter.framing())
  nearby = Lamp { at: lamp.at - place + middle }
  pass.draw_quads(
    gpu.Buffer.of([place]),
    :premultiplied,
    center => Quad.square(center, 28),
    (pixel, _) => {
      at = middle + (pixel.position_2d() - place) / scale
      exposure = wax.exposure(at, nearby)
      seal = small_copy(wax, at, nearby, exposure, pixel_size / scale)
      seal.rgb().with_alpha(mix((1 - exposure) * 0.7, 1, seal.a)) * opacity
    },
  )
}

// A pixel covers more than a cell, so it's the mean of four places. The color is premultiplied.
fn small_copy(wax: Surface, at: Vec2, lamp: Lamp, exposure: F32, pixel_size: F32) -> Rgba {
  var sum = transparent
  for k in 0..4 {
    near = at + direction(F32(k) * 1.571 + 0.46) * (pixel_size * 0.5)
    seal = wax.color_at(near, lamp, exposure, pixel_size, is_small: true)
    sum += (seal.rgb() * seal.a).with_alpha(seal.a)
  }

  sum / 4
}

fn Scene.draw_props(self, edit pass: RenderPass, world: World, pixel_size: F32) {
  lamp_scale = 1 - world.closeness * 0.48
  (lamp, time, face) = (world.lamp, F32(world.time % 1000.0), @face)
  pass.draw_quads(
    gpu.Buffer.of([world.props.stamp]),
    :premultiplied,
    signet => signet.quad(),
    (pixel, signet) => signet.color_at(pixel.position_2d(), face, lamp, pixel_size),
  )
  pass.draw_quads(
    gpu.Buffer.of(world.rods()),
    :premultiplied,
    rod => rod.quad(),
    (pixel, rod) => rod.color_at(pixel.position_2d(), lamp, time, pixel_size),
  )
  pass.draw_quads(
    gpu.Buffer.of([lamp.at]),
    :premultiplied,
    at => Quad.square(at, oil_lamp.glow_radius),
    (pixel, _) => oil_lamp.color_at(pixel.position_2d(), lamp, lamp_scale, time, pixel_size),
  )
}

// Draws the world, from the desk upward.
import browser
import gpu
import graphics { Frame, RenderPass, Texture }
import shading { Quad, Rgb, Rgba, Vec2, black, rgb, transparent }
import ./desk
import ./envelope
import ./light { Lamp }
import ./oil_lamp
import ./stamp
import ./surface { Surface }
import ./world { World }

pub fn draw(world: World, canvas: HTMLCanvasElement) {
  var frame = Frame.new(canvas)
  pixel_size = world.camera().size.y / F32(frame.height)
  wax = Surface.of(world.letter.picture())
  face = stamp.face_texture(world.face)
  lit = frame.render_to_texture(frame.width, frame.height, transparent, (edit pass) => {
    pass.camera = world.camera()
    draw_desk(edit pass, world, wax, face, pixel_size)
  })

  frame.render_to_screen(black, (edit pass) => pass.fill(pixel => {
    vignette = 1.08 - (pixel.uv - 0.5).length_squared() * 0.7
    light.develop(pixel.sample(lit, pixel.uv).rgb() * vignette)
  }))
}

fn draw_desk(edit pass: RenderPass, world: World, wax: Surface, face: Texture, pixel_size: F32) {
  (lamp, time, paper) = (world.lamp, F32(world.time % 1000.0), rgb(0.72, 0.62, 0.47))
  pass.fill(pixel => desk.color_at(pixel.position_2d(), lamp))
  pass.draw_quads(
    gpu.Buffer.of([envelope.center]),
    :premultiplied,
    center => Quad.rectangle(center, envelope.size + 40, 0),
    (pixel, _) => sealed_envelope(pixel.position_2d(), paper, wax, lamp, pixel_size),
  )
  pass.draw_quads(
    gpu.Buffer.of([world.props.stamp]),
    :premultiplied,
    signet => signet.quad(),
    (pixel, signet) => signet.color_at(pixel.position_2d(), face, lamp, pixel_size),
  )
  pass.draw_quads(
    gpu.Buffer.of(world.rods()),
    :premultiplied,
    rod => rod.quad(),
    (pixel, rod) => rod.color_at(pixel.position_2d(), lamp, time, pixel_size),
  )
  pass.draw_quads(
    gpu.Buffer.of([lamp.at]),
    :premultiplied,
    at => Quad.square(at, oil_lamp.glow_radius),
    (pixel, _) => oil_lamp.color_at(pixel.position_2d(), lamp, time, pixel_size),
  )
}

fn sealed_envelope(at: Vec2, paper: Rgb, wax: Surface, lamp: Lamp, pixel_size: F32) -> Rgba {
  exposure = wax.exposure(at, lamp)
  below = envelope.color_at(at, paper * wax.openness(at), lamp, exposure, pixel_size)
  above = wax.color_at(at, lamp, exposure, pixel_size)
  below.mix(above.rgb().opaque(), above.a)
}

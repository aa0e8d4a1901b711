import ./engraver
import ./engraving

const style_sheet: [u8] = embed "../style.css"

// The number that style.css gives to one of its names, in this unit.
fn styled(name: Str, unit: Str = "") -> F32 {
  after_name = style_sheet.cut_bytes("{name}: ").1 else panic("the styles have no {name}")
  digits = after_name.cut_bytes("{unit};").0.utf8_lossy()
  F32(digits.to_float() else panic("{name} isn't in that unit"))
}

// The camera puts the brass's top this far down a window, and its foot, and gives it this radius,
// all in pixels.
fn brass_in(width: F32, height: F32) -> (F32, F32, F32) {
  camera = Layout { aspect: width / height, height }.camera_near(envelope.center, 0, 1)
  cell = height / camera.size.y
  middle = (envelope.center.y - camera.top_left.y) * cell
  radius = F32(engraving.radius) * engraver.magnification * cell
  (middle - radius, middle + radius, radius)
}

test "the numbers for the brass, here and in style.css, say where the camera puts it" {
  expect (brass_in(1000, 1000).2 / 10 - styled("--brass-radius-by-width", unit: "vw")).abs() < 0.05
  expect (brass_in(2000, 1000).2 / 10 - styled("--brass-radius-by-height", unit: "vh")).abs() < 0.05

  (top, foot, radius) = brass_in(600, 1000)
  expect (foot / 1000 - brass_foot).abs() < 0.0005 and (radius / 500 - brass_width).abs() < 0.0005
  expect (top / 10 - styled("--brass-top", unit: "%")).abs() < 0.05

  (shrunk_top, shrunk_foot, _) = brass_in(375, 553)
  expect (shrunk_top / shrunk_foot - styled("--brass-top-over-foot")).abs() < 0.0005
  expect (553 - shrunk_foot - styled("--controls-height", unit: "px")).abs() < 0.5
  expect (brass_in(300, 500).1 - styled("--highest-brass-foot", unit: "px")).abs() < 0.5
  expect tall_below == 0.9 and style_sheet.contains("(aspect-ratio < 9/10)")
}

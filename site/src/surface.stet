// How wax looks. Places here are measured from the envelope's top left corner.
import gpu
import graphics { Texture, create_writable_texture }
import shading {
  Rgba, Vec2, Vec3, direction, noise, rgb, rgba, saturate, smoothstep, transparent, vec2,
}
import ./envelope
import ./gold_leaf
import ./light { Lamp, normal_of }
import ./picture { Picture, first_color_slot, height_slot, softness_slot }
import ./pigment
import ./shapes { coverage }
import ./sheet { Patch }
import ./texels { smooth_sample }

// A pool ends in a film too thin to see, so its outline is drawn at this height.
const outline_height: F32 = 1.3

// There are about four flakes to a cell each way, in rows that are askew to the pixels'.
const flake_lattice = vec2(3.3, 1.9)

// `relief` has each cell's height, its slopes across and down, and its softness. The next two have
// the amounts of each color, and then the way back to where the wax came from. If it `has_gold`,
// `gold` has the depth of each gilded groove, and its slopes.
pub type Surface {
  relief: Texture,
  first_colors: Texture,
  last_colors: Texture,
  gold: Texture,
  has_gold: Bool = false,
}

// One of a Picture's lists, once it's on the GPU. Each cell has `slot_count` numbers.
data Cells { patch: Patch, numbers: gpu.Buffer<F32>, slot_count: Int }

fn Cells.at(self, x: Int, y: Int, slot: Int) -> F32 {
  Patch { left, top, right, bottom } = @patch
  if not (left <= x < right and top <= y < bottom) { return 0 }
  @numbers.items()[((y - top) * (right - left) + x - left) * @slot_count + slot]
}

fn Cells.four(self, x: Int, y: Int, slot: Int) -> Rgba {
  rgba(@at(x, y, slot), @at(x, y, slot + 1), @at(x, y, slot + 2), @at(x, y, slot + 3))
}

fn Cells.relief(self, x: Int, y: Int) -> Rgba {
  slope = texels.slope_at(x, y, (column, row) => @at(column, row, height_slot))
  rgba(@at(x, y, height_slot), slope.x, slope.y, @at(x, y, softness_slot))
}

// The depth is blurred a little, or the gold's outline would waver from cell to cell.
fn Cells.groove(self, x: Int, y: Int) -> Rgba {
  var depth: F32 = 0
  for down in -1..=1 {
    for across in -1..=1 {
      depth += @at(x + across, y + down, 0) * F32((5 - 4 * across.abs()) * (5 - 4 * down.abs()))
        / 49
    }
  }

  slope = texels.slope_at(x, y, (column, row) => @at(column, row, 0))
  rgba(depth, slope.x, slope.y, 0)
}

pub fn Surface.new() -> Surface {
  Surface {
    relief: create_writable_texture(sheet.width, sheet.height),
    first_colors: create_writable_texture(sheet.width, sheet.height),
    last_colors: create_writable_texture(sheet.width, sheet.height),
    gold: create_writable_texture(sheet.width, sheet.height),
  }
}

pub fn Surface.show(edit self, wax: Picture) {
  cells = Cells {
    patch: wax.patch,
    numbers: gpu.Buffer.of(wax.numbers),
    slot_count: picture.slot_count,
  }

  @relief.fill((x, y) => cells.relief(x, y))
  @first_colors.fill((x, y) => cells.four(x, y, first_color_slot))
  @last_colors.fill((x, y) => cells.four(x, y, first_color_slot + 4))
  @has_gold = not wax.gold.is_empty()
  if not @has_gold { return }
  gilded = Cells { patch: wax.patch, numbers: gpu.Buffer.of(wax.gold), slot_count: 1 }
  @gold.fill((x, y) => gilded.groove(x, y))
}

fn Surface.height_at(self, at: Vec2) -> F32 { @relief.sample(at / envelope.size).r }

// The share of the lamp's light that gets past the wax to this place.
pub fn Surface.exposure(self, at: Vec2, lamp: Lamp) -> F32 {
  floor = max(@height_at(at), outline_height)
  var open: F32 = 1
  for k in 1..=10 {
    rise = F32(k * k) * 0.1 + F32(k) * 0.3
    clearance = floor + rise - @height_at(at - lamp.shadow_offset(at) * rise)
    open = min(open, smoothstep(-0.5, 0.6, clearance / (rise + 0.6)))
  }

  open
}

// This is 1 in the open, and less in a hollow or beside a pool.
pub fn Surface.openness(self, at: Vec2) -> F32 {
  var around: F32 = 0
  for k in 0..8 {
    around += @height_at(at + direction(F32(k) * 2.4) * (1.2 + F32(k) * 0.45)) / 8
  }

  1 / (1 + max(around - @height_at(at), 0) * 0.8)
}

// The alpha says how much of the pixel the wax covers. A small copy has soft highlights and veins,
// and no glitter, since what's finer than its pixels would look like grain.
pub fn Surface.color_at(
  self,
  at: Vec2,
  lamp: Lamp,
  exposure: F32,
  pixel_size: F32,
  is_small: Bool = false,
) -> Rgba {
  relief = smooth_sample(@relief, at, envelope.size)
  (height, slope, softness) = (relief.r, relief.gb(), relief.a)
  covered = coverage((outline_height - height) / max(slope.length(), 0.01), pixel_size)
  if covered == 0 { return transparent }

  last = smooth_sample(@last_colors, at, envelope.size)
  origin = at + last.ba()
  var wax = pigment.material_of(
    smooth_sample(@first_colors, at, envelope.size),
    last.rg(),
    origin,
    is_small,
  )
  wax.color *= @openness(at)

  // Molten wax is wet and mirror-like, and dulls to satin as it sets.
  wax.gloss = if is_small { 0.62 } else { 0.86 + saturate(softness * 1.6) * 0.14 }

  // Flakes of mica lie every which way, so each glints at its own angle. They don't follow the
  // flow, which would stretch them into blocks.
  among_flakes = at.rotate(flake_lattice)
  tilt = vec2(noise(among_flakes), noise(among_flakes + 40)) - 0.5
  mica = if is_small { 0 } else { wax.metallic * smoothstep(1, 0.3, pixel_size) }
  flake = smoothstep(0.72, 0.95, noise(among_flakes.rotate(vec2(0.8, 0.6)))) * mica
  normal = normal_of(slope * 1.1 + tilt * (0.02 + mica * 0.075 + flake * 0.9))
  lit = lamp.shade(wax, Vec3.of(at, height), normal, exposure) * (1 + flake * 0.9)

  // Light that has wandered through the wax comes out deeper in color, and warms its shadows.
  inner_glow = wax.color * (wax.color + 0.12) * rgb(1.3, 0.9, 0.6) * (0.12 + softness * 0.5)
  bare = lit + inner_glow * (1 - wax.metallic * 0.7)
  if not @has_gold { return bare.with_alpha(covered) }
  groove = smooth_sample(@gold, at, envelope.size)
  gold = gold_leaf.color_at(Vec3.of(at, height), slope, lamp, exposure)
  gold_leaf.laid_over(bare, gold, groove, pixel_size).with_alpha(covered)
}

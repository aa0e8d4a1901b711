// The color of wax that's a mixture of specks.
import shading { Rgb, Rgba, Vec2, black, srgb }
import ./colors { Color, color_count }
import ./light { Material }

pub const materials: List<Material> =
  Color.all.map(color => Material { color: srgb(color.hex), metallic: color.metallic })

// `first` has the amounts of the first four colors, and `last` of the other two.
pub fn material_of(first: Rgba, last: Vec2) -> Material {
  amounts = [first.r, first.g, first.b, first.a, last.x, last.y]
  var color = black, metallic: F32 = 0, total: F32 = 1e-9
  for k in 0..color_count {
    color += materials[k].color * amounts[k]
    metallic += materials[k].metallic * amounts[k]
    total += amounts[k]
  }

  Material { color: color / total, metallic: metallic / total }
}

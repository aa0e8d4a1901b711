// The color of wax that's a mixture of specks.
import shading { Rgba, Vec2, black, direction, exp, noise, sqrt, srgb, vec2 }
import ./colors { Color, color_count }
import ./light { Material }

pub const materials: List<Material> =
  Color.all.map(color => Material { color: srgb(color.hex), metallic: color.metallic })

// `first` has the amounts of the first four colors, and `last` of the other two. `origin` is where
// the wax came from. Colors that share a cell are drawn as veins, each about as wide as its share.
// Soft veins fade into each other.
pub fn material_of(first: Rgba, last: Vec2, origin: Vec2, is_soft: Bool) -> Material {
  amounts = [first.r, first.g, first.b, first.a, last.x, last.y]
  depth = first.r + first.g + first.b + first.a + last.x + last.y + 1e-4

  // The pattern shifts as the mixture changes, which makes veins run along the borders of colors.
  var place = origin * 0.12
  for k in 0..color_count {
    place += direction(F32(k) * 2.1 + F32(k / 3)) * (amounts[k] / depth * 2.2)
  }

  var color = black, metallic: F32 = 0, total: F32 = 1e-9
  for k in 0..color_count {
    (share, vein) = (amounts[k] / depth, veins(place + vec2(17.3, 5.9) * F32(k)))
    weight = if is_soft {
      (share * exp(vein * 4)).powi(2)
    } else {
      (share * exp(vein * 8.5)).powi(3)
    }

    color += materials[k].color.map(sqrt) * weight
    metallic += materials[k].metallic * weight
    total += weight
  }

  // Blending square roots keeps a pale wax from washing out a dark one.
  Material { color: color * color / (total * total), metallic: metallic / total }
}

// This runs from -0.5 to 0.5.
fn veins(at: Vec2) -> F32 {
  noise(at) * 0.6 + noise(at.rotate(vec2(2.6, 1.5))) * 0.4 - 0.5
}

// The sticks of wax on the desk. A metallic wax is full of mica, so it shines in its own color.

pub table Color | label: Str | hex: u32 | metallic: F32 {
  crimson       | "Crimson"  | 0x9c0d1c | 0.0
  gold          | "Gold"     | 0xe0a63a | 1.0
  ivory         | "Ivory"    | 0xe2d3b8 | 0.25
  forest        | "Forest"   | 0x0f6148 | 0.0
  indigo        | "Indigo"   | 0x1d3787 | 0.0
  plum          | "Plum"     | 0x6b1d5e | 0.0
}

pub const color_count = 6

expect Color.all.size == color_count

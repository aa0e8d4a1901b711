// One to three capitals, read from what was typed and fitted inside a signet's ring.
import shading { Vec2, mix, vec2 }
import ./capitals
import ./engraving { Engraving }

pub type Initials { pub readonly letters: List<u8> }
  claim 1 <= @letters.size <= 3 and @letters.all(is_capital)

fn is_capital(letter: u8) -> Bool { letter is 'A'..='Z' | '&' }

pub table Refusal | reason: Str {
  empty           | "Type one to three letters first."
  foreign         | "Only A to Z and & can be cut."
  too_many        | "There's only room for three letters."
}

pub fn Initials.read(typed: Str) -> Initials {
  spec meant = typed.bytes.filter(byte => byte != ' ')
  claim succeeds
    == (1 <= meant.size <= 3 and every byte in meant { byte is 'A'..='Z' | 'a'..='z' | '&' })
  claim if succeeds {
    result.letters.size == meant.size and every k, byte in meant {
      result.letters[k] == if byte >= 'a' { byte - 32 } else { byte }
    }
  }

  letters = typed.bytes.filter(byte => byte != ' ').map(capital_of)
  if letters.is_empty() { fail Refusal.empty }
  if not letters.all(is_capital) { fail Refusal.foreign }
  if letters.size > 3 { fail Refusal.too_many }
  Initials { letters }
}

fn capital_of(byte: u8) -> u8 {
  if byte is 'a'..='z' { byte - 'a' + 'A' } else { byte }
}

// The letters keep within this many cells of the center, which leaves flat brass inside the ring.
const room: F32 = 33.4

// The flat brass between two letters, in cells.
const gap: F32 = 2

// A hairline reaches this far to each side, since a thinner one would break up between the cells.
const thinnest: F32 = 0.95

// A line on the face, which goes `reach` to each side.
data Cut { from: Vec2, to: Vec2, reach: F32 }

pub fn Initials.engraved(self) -> Engraving {
  shapes = @letters.map(capitals.lines_of)
  var fitting: F32 = 0, too_tall = 2 * room
  for _ in 0..12 {
    height = (fitting + too_tall) / 2
    if set_in_row(shapes, height).all(cut => cut.fits()) {
      fitting = height
    } else {
      too_tall = height
    }
  }

  var face = Engraving.blank()
  for cut in set_in_row(shapes, fitting) { face.cut(cut.from, cut.to, cut.reach) }
  face
}

fn Cut.fits(self) -> Bool { max(@from.length(), @to.length()) + @reach <= room }

// Sets letters side by side around the center. The more there are, the narrower each one is drawn.
fn set_in_row(shapes: [List<capitals.Line>], height: F32) -> List<Cut> {
  scale = vec2(1.08 - F32(shapes.size) * 0.09, 1) * (height / capitals.height)
  var row = List<Cut>(), left: F32 = 0
  for lines in shapes {
    cuts = lines.map(line => cut_for(line, scale, height))
    (low, high) = bounds(cuts)
    row.append(moved(cuts, vec2(left - low.x, 0)))
    left += high.x - low.x + gap
  }

  (low, high) = bounds(row)
  moved(row, (low + high) * -0.5)
}

// A thick line stops short of the letter's top and foot, or its round end would bulge past the
// serif.
fn cut_for(line: capitals.Line, scale: Vec2, height: F32) -> Cut {
  hairline = max(height * 0.026, thinnest)
  reach = mix(hairline, hairline + height * 0.046, line.weight)
  bulge = reach - hairline
  Cut {
    from: kept_level(line.from * scale, bulge, height),
    to: kept_level(line.to * scale, bulge, height),
    reach,
  }
}

// The tail of a Q is meant to hang below.
fn kept_level(at: Vec2, bulge: F32, height: F32) -> Vec2 {
  if at.y > height * 1.02 { at } else { vec2(at.x, min(max(at.y, bulge), height - bulge)) }
}

fn bounds(cuts: [Cut]) -> (Vec2, Vec2) {
  var low = cuts[0].from, high = cuts[0].from
  for cut in cuts {
    low = low.min(cut.from.min(cut.to) - cut.reach)
    high = high.max(cut.from.max(cut.to) + cut.reach)
  }

  (low, high)
}

fn moved(cuts: [Cut], by: Vec2) -> List<Cut> {
  cuts.map(cut => Cut { ..cut, from: cut.from + by, to: cut.to + by })
}

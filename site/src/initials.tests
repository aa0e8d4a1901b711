import ./engraving { side }

const alphabet = "ABCDEFGHIJKLMNOPQRSTUVWXYZ&"

fn letters_of(typed: Str) -> Text { Initials.read(typed).letters.utf8_lossy() }

test letters_of {
  "j r"       => "JR"
  " a & z "   => "A&Z"
  "I"         => "I"
  "w w w    " => "WWW"
}

test "anything but one to three of A to Z and & is refused, with the reason" {
  for typed in ["", "   "] { expect Initials.read(typed) fails Refusal.empty }
  for typed in ["ABCD", "a b c d"] { expect Initials.read(typed) fails Refusal.too_many }
  for typed in ["A1", "É", "éé", "ß", "J.R", "@", "[", "`", "\{", "A\tB"] {
    expect Initials.read(typed) fails Refusal.foreign
  }
}

// The places in each groove that doesn't touch another, even at a corner.
fn islands(face: Engraving) -> List<List<Vec2>> {
  var unseen = face.grooves.map(groove => groove > 0), found = List<List<Vec2>>()
  for start in 0..side * side {
    var island = List<Vec2>(), waiting: List<Int> = [start]
    while waiting.pop() is some(index) {
      if not replace(edit unseen[index], false) { continue }
      island.push(engraving.place_of(index))
      for row in [index - side, index, index + side] { waiting.extend([row - 1, row, row + 1]) }
    }

    if not island.is_empty() { found.push(island) }
  }

  found
}

// The grooves inside the ring, from left to right.
fn marks(face: Engraving) -> List<List<Vec2>> {
  found = islands(face)
  expect found[0] == islands(Engraving.blank())[0]
  found[1..].sorted_by(mark => corners(mark).0.x.to_int_clamped(-99, 99))
}

fn corners(places: [Vec2]) -> (Vec2, Vec2) {
  var low = places[0], high = places[0]
  for at in places { (low, high) = (low.min(at), high.max(at)) }
  (low, high)
}

fn expect_well_set(typed: Str) {
  found = marks(Initials.read(typed).engraved())
  expect found.size == typed.size
  inked = found.flat_map(mark => mark)
  (low, high) = corners(inked)
  expect (low + high).max_abs_component() <= 1

  // The ring begins 35.4 cells from the center.
  expect inked.any(at => at.length() > 32) and inked.all(at => at.length() < 33.5)
}

test "each letter is whole, centered, as large as fits, and clear of the ring and its neighbor" {
  set_time_limit(240s)
  for first in alphabet.chars {
    expect_well_set("{first}")
    for second in alphabet.chars { expect_well_set("{first}{second}") }
    for typed in ["{first}{first}{first}", "W{first}W"] { expect_well_set(typed) }
  }
}

type Index = Int where 0 <= it < 27

test "so is each of any three letters" (indexes: [Index; 3]) {
  set_time_limit(120s)
  expect_well_set(indexes.map(index => alphabet[index..index + 1]).join(""))
}

// The field as rows of text, with a character for every two cells across and four down.
fn sketch(typed: Str) -> Text {
  face = Initials.read(typed).engraved()
  var rows = List<Text>()
  for y in 20..64 by 4 {
    var row = ""
    for x in 11..75 by 2 {
      is_cut = [0, 1, 2, 3].any(down => face.grooves[(y + down) * side + x] > 0)
      row.add(if is_cut and engraving.place_of(y * side + x).length() < 33 { "#" } else { "." })
    }

    rows.push(row)
  }

  rows.join("\n")
}

test "J and R stand upright and in order, with serifs, and thick and thin strokes" {
  expect sketch("JR") == """
    .......######.########..........
    .......######.############......
    ........###.....##.....####.....
    ........###.....##......###.....
    ........###.....##.....####.....
    ........###.....##########......
    ........###.....########........
    ........###.....##...####.......
    ..###...###.....##....#####.....
    ...##..###......##......####....
    ....#####.....######.....#####..
    """
}

test "no two letters are alike" {
  faces = alphabet.bytes.map(letter => Initials { letters: [letter] }.engraved())
  for k, face in faces { expect not faces[..k].has(face) }
}

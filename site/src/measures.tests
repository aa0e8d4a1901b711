// How the tests look at a letter. These stay apart from the program's own measures in
// impression.stet, so that one slip can't change both.
import shading { Vec2 }
import ./engraving { Engraving }
import ./letter { Letter, gold_at, level_at_lift, wax_of }
import ./letter_helpers { middle }
import ./sheet { cell_count }
import ./wax { Pool }

// ## The wax

pub fn column_at(letter: Letter, x: Int, y: Int) -> wax.Column {
  wax_of(letter).columns[sheet.cell_at(x, y)]
}

pub fn bar_height(letter: Letter) -> F32 {
  column_at(letter, 147, 92).height() - column_at(letter, 147, 99).height()
}

pub fn share_of(letter: Letter) -> Int { letter.report().share else panic("there's no seal") }

// The groove that a signet at this place has over each cell.
pub fn grooves_over(face: Engraving, at: Vec2) -> List<Int> {
  var grooves = List.filled(cell_count, 0)
  for index, groove in face.grooves {
    if sheet.usable_cell(at + engraving.place_of(index)) is some(cell) { grooves[cell] = groove }
  }

  grooves
}

// The most that the wax has risen or sunk anywhere under a signet's design.
pub fn dent(before: Pool, after: Pool, at: Vec2) -> Int {
  var most = 0
  sheet.each_near(at, 40, (cell, _) => {
    most = max(most, (after.columns[cell].depth() - before.columns[cell].depth()).abs())
  })

  most
}

// The percentage of a design's grooves whose wax has risen or sunk by enough to be seen.
pub fn disturbed(before: Pool, after: Pool, face: Engraving, at: Vec2) -> Int {
  var moved = 0
  grooves = grooves_over(face, at)
  for cell, groove in grooves {
    shift = after.columns[cell].depth() - before.columns[cell].depth()
    if groove > 0 and shift.abs() > 200 { moved += 1 }
  }

  moved * 100 / grooves.count(groove => groove > 0)
}

// The percentage of the grooves' room that wax has filled, above where the signet's face was.
pub fn fullness(letter: Letter, face: Engraving) -> Int {
  (level, grooves) = (level_at_lift(letter), grooves_over(face, middle))
  var filled = 0
  for cell, groove in grooves {
    filled += (wax_of(letter).columns[cell].depth() - level).clamp(0, groove)
  }

  filled * 100 / grooves.sum()
}

// ## The gold

pub fn gold_on(letter: Letter) -> List<Int> {
  List.filled_by(cell_count, cell => gold_at(letter, cell))
}

// Whether the gold has the outline of this design, to within a tenth of the deepest groove.
pub fn is_gilded_as(letter: Letter, face: Engraving, at: Vec2 = middle) -> Bool {
  gold = gold_on(letter)
  for cell, groove in grooves_over(face, at) {
    if not min(groove, 500) - 140 <= gold[cell] <= groove { return false }
  }

  true
}

// The places in a design's deeper grooves that have too little gold to be seen.
pub fn bare_places(letter: Letter, face: Engraving, at: Vec2 = middle) -> List<Vec2> {
  var places = List<Vec2>()
  for cell, groove in grooves_over(face, at) {
    if groove > 500 and gold_at(letter, cell) < 240 { places.push(sheet.center_of(cell) - at) }
  }

  places
}

// How many cells have enough gold to be seen, between two distances from a place.
pub fn gold_between(letter: Letter, at: Vec2, inner: F32, outer: F32) -> Int {
  var count = 0
  for cell, groove in gold_on(letter) {
    if groove > 250 and inner <= (sheet.center_of(cell) - at).length() < outer { count += 1 }
  }

  count
}

// What the presses on one letter have made. The advice is about the last press, and Gild takes the
// last seal. Those are the same until a press makes no seal.
import shading { Vec2 }
import ./engraving { Engraving, Groove, side }
import ./gilding { Gilding, Leaf }
import ./impression { Impression, Imprint, Percent, crisp_share }
import ./report { Report }
import ./sample { Sample }
import ./sheet { Cell, cell_count }
import ./verdict { Met, Verdict }
import ./wax { Pool }

// A dent that's shallower than this many specks can't be seen.
const faintest_dent = 100

// A signet that's within this many cells of a seal's center comes down on its face or its rim.
const touching_distance: F32 = 108

// A change in a design's share that's less than this is next to nothing.
const slight_share = 20

// What a press made: a new `seal`, only a `touch` on the last one, or `nothing` that can be seen. A
// new seal is the last seal, which has its imprint.
pub type Made = seal | touch(Imprint) | nothing(Imprint)

// What shows of a seal: its share, and the gold that's due to each place on its face.
data Sight { share: Percent = 0, gold: List<Groove> = [] }

// A press that's under way, with the wax that it came down on, and what then showed of the last
// seal under it.
data Begun { impression: Impression, met: Met, seal_before: Sight }

data LastPress { made: Made, verdict: Verdict }

// If a later press has touched this seal, `spared` has the gold that was due to each place on its
// face until then, at the depth that the touch left.
data Seal { imprint: Imprint, spared: List<Leaf> = [], is_gilded: Bool = false }

// A press on bare paper doesn't count, and the last press is forgotten once the wax is reworked.
pub type Seals { begun: Begun? = none, last_press: LastPress? = none, last_seal: Seal? = none }
  claim if @last_press is some(press) and press.made is :seal { @last_seal is not none }

pub fn Seals.new() -> Seals { Seals {} }

// ## What a press makes

pub fn Seals.begin_press(edit self, face: Engraving, center: Vec2, pool: Pool) {
  seal_before = if @seal_under(center) is some(seal) {
    Sight { share: seal.imprint.share(pool), gold: seal.gold_due(pool) }
  } else {
    Sight {}
  }

  @begun = Begun {
    impression: Impression.begin(face, center, pool, earlier: @last_seal?.imprint.impression),
    met: Met.of(Sample.of(pool, center)),
    seal_before,
  }
}

// `level` is how high the signet's face is as it's lifted.
pub fn Seals.finish_press(edit self, level: Int, pool: Pool) {
  Begun { impression, met, seal_before } = @begun.take() else return
  wax = Sample.of(pool, impression.center)
  if wax.specks == 0 { return }

  is_dented = impression.dent(pool) >= faintest_dent
  imprint = Imprint { impression, level }
  share = imprint.share(pool)
  made: Made = if @is_only_touched(imprint, share, met, seal_before.share, pool) {
    if is_dented and edit @last_seal is some(seal) { seal.spare(seal_before.gold, pool) }
    :touch(imprint)
  } else if is_dented {
    @last_seal = Seal { imprint }
    :seal
  } else {
    :nothing(imprint)
  }

  @last_press = LastPress { verdict: Verdict.at_lift(met, made, share, wax), made }
}

// The last seal, unless a signet at this place would miss it.
fn Seals.seal_under(self, center: Vec2) -> read Seal? {
  seal = try @last_seal
  if (seal.imprint.center() - center).length() > touching_distance { none } else { seal }
}

// A touch leaves the last seal showing better than its own design, takes next to nothing from that
// seal, and adds next to nothing of its own. `own_share` is the press's, and `share_before` was the
// seal's when the signet came down.
fn Seals.is_only_touched(
  self,
  by: Imprint,
  own_share: Percent,
  met: Met,
  share_before: Percent,
  pool: Pool,
) -> Bool {
  seal = @seal_under(by.center()) else return false
  share_left = seal.imprint.share(pool)

  // A flaw that the seal already had isn't held against the press, unless it may be the fresh wax
  // that was dripped for it.
  share_owed = if met is :unfit | :soft { 100 } else { share_before }
  own_share < min(share_left, crisp_share)
    and share_owed - share_left < slight_share
    and by.impression.share_added(pool) < slight_share
}

// A touch may squeeze wax in beside a ridge, but costs the seal none of the gold that was due.
fn Seal.spare(edit self, gold: [Groove], pool: Pool) {
  @spared = List.filled_by(gold.size, index => {
    cell = @imprint.impression.cell_under(index) else return Leaf {}
    Leaf { groove: gold[index], depth: pool.columns[cell].depth() }
  })
}

// ## The last press, which the advice is about

pub fn Seals.last_imprint(self) -> read Imprint? {
  press = try @last_press
  match press.made {
    :seal => @last_seal?.imprint
    :touch(imprint) | :nothing(imprint) => imprint
  }
}

pub fn Seals.forget_last_press(edit self) { @last_press = none }

pub fn Seals.step(edit self, pool: Pool) {
  if @last_press is some(press) and @last_imprint() is some(imprint) {
    verdict = press.verdict.a_step_later(imprint, pool)
    if edit @last_press is some(same) { same.verdict = verdict }
  }
}

pub fn Seals.report(self, pool: Pool) -> Report? {
  press = try @last_press
  press.verdict.report(try @last_imprint(), pool)
}

// ## The last seal, which Gild takes

pub fn Seals.can_gild(self, pool: Pool) -> Bool {
  @last_seal is some(seal)
    and not seal.is_gilded
    and Sample.of(pool, seal.imprint.center()).has_settled()
}

pub fn Seals.gild(edit self, edit gilding: Gilding, pool: Pool) {
  if edit @last_seal is some(seal) {
    seal.is_gilded = true
    gilding.lay(seal.imprint.impression, seal.gold_due(pool), pool)
  }
}

// The gold for each place on the face, as far as the wax shows the design. What a touch spared only
// counts if none of it has moved since.
fn Seal.gold_due(self, pool: Pool) -> List<Groove> {
  claim result.size == side * side
  claim every index, groove in result { groove <= @imprint.impression.face.grooves[index] }

  Imprint { impression, level } = @imprint
  var due = List.filled_by(side * side, index => impression.groove_shown(index, level, pool))
  for index, leaf in @spared {
    if leaf.groove > 0
        and impression.cell_under(index) is some(cell)
        and not leaf.holds_on(pool.columns[cell]) {
      return due
    }
  }

  for index, leaf in @spared {
    due[index] = max(due[index], min(leaf.groove, impression.face.grooves[index]))
  }

  due
}

// ## For the claims in letter.stet

pub spec fn Seals.impression_begun(self) -> Impression? { @begun?.impression }

pub spec fn Seals.has_begun_as(self, other: Seals) -> Bool { identical(@begun, other.begun) }

// Whether the last press is the same one as before, with the same verdict, or else is forgotten.
pub spec fn Seals.has_no_press_since(self, earlier: Seals) -> Bool {
  if @last_press is some(press) {
    earlier.last_press is some(before)
      and identical(press.made, before.made)
      and identical(@last_imprint(), earlier.last_imprint())
      and press.verdict.follows(before.verdict)
  }
}

pub spec fn Seals.has_settled_crisp(self) -> Bool {
  @last_press is some(press) and press.verdict.has_settled_crisp()
}

// Whether the same seal is the last, and is gilded or not alike.
pub spec fn Seals.has_seal_of(self, other: Seals) -> Bool {
  identical(@last_seal?.imprint, other.last_seal?.imprint)
    and @last_seal?.is_gilded == other.last_seal?.is_gilded
}

// Whether what a touch has spared of that seal is the same too.
pub spec fn Seals.has_gold_due_of(self, other: Seals) -> Bool {
  identical(@last_seal, other.last_seal)
}

pub spec fn Seals.differs_only_in_gilding(self, other: Seals) -> Bool {
  identical(self, Seals { ..other, last_seal: @last_seal })
    and identical(@last_seal?.imprint, other.last_seal?.imprint)
}

pub spec fn Seals.awaits_gold_for(self, pressed: Impression) -> Bool {
  @last_seal is some(seal) and not seal.is_gilded and seal.imprint.impression.has_design_of(pressed)
}

pub spec fn Seals.is_in_last_design(self, cell: Cell) -> Bool {
  @last_seal is some(seal) and seal.imprint.impression.has_groove_over(cell)
}

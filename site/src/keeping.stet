// The visitor's drawer, as the browser has it. Each signet has a slot of its own, so that neither
// saving one nor failing to read one can harm another.
import storage
import ./bench { Bench, Place, signet_count }
import ./engraving { Engraving }
import ./kept { Kept }

// Browsers already have designs under these keys, so the first stays without a number.
live first = storage.slot<Engraving?>("signet", none, shows_notice: false)
live second = storage.slot<Engraving?>("signet-2", none, shows_notice: false)
live third = storage.slot<Engraving?>("signet-3", none, shows_notice: false)
live fourth = storage.slot<Engraving?>("signet-4", none, shows_notice: false)
live fifth = storage.slot<Engraving?>("signet-5", none, shows_notice: false)
live sixth = storage.slot<Engraving?>("signet-6", none, shows_notice: false)
live chosen = storage.slot<Place>("chosen-signet", 0, shows_notice: false)

// A slot can't be put in a list, so `read_slot` and `write_slot` find one by its place.
data Stored { face: Engraving?, has_failed: Bool }

fn stored_in(slot: storage.slot<Engraving?>) -> Stored {
  Stored { face: slot.value, has_failed: slot.has_failed }
}

fn read_slot(place: Place) -> Stored {
  match place {
    0 => stored_in(@first)
    1 => stored_in(@second)
    2 => stored_in(@third)
    3 => stored_in(@fourth)
    4 => stored_in(@fifth)
    else => stored_in(@sixth)
  }
}

fn write_slot(place: Place, take face: Engraving?) {
  match place {
    0 => @first.set(face)
    1 => @second.set(face)
    2 => @third.set(face)
    3 => @fourth.set(face)
    4 => @fifth.set(face)
    else => @sixth.set(face)
  }
}

// What this tab has loaded or sent to be saved. The slots may differ, if another tab has written to
// them or a save has failed, so the small signets are drawn from this.
pub var drawer: Kept? = none

pub fn load() -> Bench {
  var faces: [Engraving?; signet_count] = [none; signet_count]
  for place in 0..signet_count { faces[place] = read_slot(place).face }
  bench = Bench.of(faces, @chosen.value)
  @drawer = Kept.of(bench)
  bench
}

// This is called on every frame, and leaves the var alone unless there's something to draw anew.
pub fn save(bench: Bench) {
  if @drawer?.is_behind(bench) != true { return }
  for change in @drawer?.catch_up(bench) else [] {
    match change {
      :design(place, face) => write_slot(place, face)
      :choice(place) => @chosen.set(place)
    }
  }
}

// Says so if the chosen signet, or the choice of it, couldn't be saved.
pub view Unkept(place: Place) {
  is_design_unkept = read_slot(place).has_failed

  if is_design_unkept or @chosen.has_failed {
    what = if is_design_unkept { "design" } else { "choice of signet" }
    <p id="unkept" role="status">
      "This {what} won't be kept after a reload, since the browser couldn't save it."
    </p>
  }
}

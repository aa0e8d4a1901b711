// The visitor's drawer, as the browser has it. Each signet has a slot of its own, so that neither
// saving one nor failing to read one can harm another.
import storage
import ./bench { Bench, Change, Place }
import ./engraving { Engraving }

// The first has the key that the only signet had, before there was a drawer.
live first = storage.slot<Engraving?>("signet", none, shows_notice: false)
live second = storage.slot<Engraving?>("signet-2", none, shows_notice: false)
live third = storage.slot<Engraving?>("signet-3", none, shows_notice: false)
live fourth = storage.slot<Engraving?>("signet-4", none, shows_notice: false)
live fifth = storage.slot<Engraving?>("signet-5", none, shows_notice: false)
live sixth = storage.slot<Engraving?>("signet-6", none, shows_notice: false)
live chosen = storage.slot<Place>("chosen-signet", 0, shows_notice: false)

pub fn kept_bench() -> Bench {
  Bench.of(
    [@first.value, @second.value, @third.value, @fourth.value, @fifth.value, @sixth.value],
    @chosen.value,
  )
}

pub fn keep(take change: Change) {
  match take change {
    :design(place, face) => keep_design(place, face)
    :choice(place) => @chosen.set(place)
  }
}

fn keep_design(place: Place, take face: Engraving?) {
  match place {
    0 => @first.set(face)
    1 => @second.set(face)
    2 => @third.set(face)
    3 => @fourth.set(face)
    4 => @fifth.set(face)
    else => @sixth.set(face)
  }
}

// Says so if the chosen signet, or the choice of it, couldn't be saved.
pub view Unkept(place: Place) {
  failures = [
    @first.has_failed,
    @second.has_failed,
    @third.has_failed,
    @fourth.has_failed,
    @fifth.has_failed,
    @sixth.has_failed,
  ]

  if failures[place] or @chosen.has_failed {
    what = if failures[place] { "design" } else { "choice of signet" }
    <p id="unkept" role="status">
      "This {what} won't be kept after a reload, since the browser couldn't save it."
    </p>
  }
}

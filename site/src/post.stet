// Letters that have been sent. Each slides off the desk, and a small copy of its seal is kept.
import shading { Rgb, Vec2, smoothstep, srgb, vec2 }
import ./hand { Person }
import ./picture { Picture }

const most_kept = 6
const sliding_steps = 50

// An envelope is out of sight this far to the side.
const off_desk: F32 = 720

const papers: [Rgb; _] = [
  srgb(0xdccdb4), srgb(0xdcbcb0), srgb(0xb99468), srgb(0x93a7b4), srgb(0x2f3540), srgb(0xa3ad8f),
]

// Letters are numbered from 0.
pub fn paper_of(number: Int) -> Rgb { papers[number % papers.size] }

pub data Sent { number: Int, wax: Picture }

// The middle of a sent letter's wax, and the scale at which that fits in a keepsake's place.
pub fn Sent.framing(self) -> (Vec2, F32) {
  patch = @wax.patch
  (corner, size) = (
    vec2(F32(patch.left), F32(patch.top)),
    vec2(F32(patch.right - patch.left), F32(patch.bottom - patch.top)),
  )
  (corner + size / 2, 43 / max(size.max_abs_component(), 110))
}

// `place` counts from the left of the row.
pub data Keepsake { letter: Sent, owner: Person, place: Int }

// `kept` ends with the newest keepsake, and `number` is that of the letter on the desk. `leaving`
// is the letter that's sliding off it. No two letters have the same number.
pub type Post {
  pub readonly kept: List<Keepsake> = [],
  pub readonly leaving: Sent? = none,
  pub readonly number: Int = 0,
  pub readonly next_number: Int = 1,
  steps_since: Int = sliding_steps,
}
  claim @kept.size <= most_kept

// The visitor's keepsakes, from the oldest.
pub spec fn Post.visitors(self) -> [Keepsake] {
  @kept.filter(keepsake => keepsake.owner == :visitor)
}

pub fn Post.new() -> Post { Post {} }

pub fn Post.send(edit self, wax: Picture, owner: Person) {
  claim if owner == :writer { identical(@visitors(), (old self).visitors()) }

  if @make_room(owner) is some(place) {
    @kept.push(Keepsake { letter: Sent { number: @number, wax }, owner, place })
  }

  @slide_off(wax)
}

// A fresh envelope slides in as the one on the desk leaves.
pub fn Post.slide_off(edit self, wax: Picture) {
  @leaving = Sent { number: @number, wax }
  @number = @next_number
  @next_number += 1
  @steps_since = 0
}

// A letter that comes back is there at once, since the next press may be aimed at it.
pub fn Post.bring_back(edit self, number: Int) {
  (@number, @leaving, @steps_since) = (number, none, sliding_steps)
}

// The place for a new keepsake, or none if it's the writer's and the visitor's fill the row.
fn Post.make_room(edit self, owner: Person) -> Int? {
  if @kept.size < most_kept { return @kept.size }
  writers_oldest = @kept.find_where(keepsake => keepsake.owner == :writer)
  if writers_oldest is none and owner == :writer { return none }
  @kept.remove(writers_oldest else 0).place
}

pub fn Post.step(edit self) {
  @steps_since = min(@steps_since + 1, sliding_steps)
  if @steps_since == sliding_steps { @leaving = none }
}

// This goes from 0 to 1 as one envelope takes the place of another.
pub fn Post.progress(self) -> F32 { smoothstep(0, F32(sliding_steps), F32(@steps_since)) }

pub fn Post.leaving_offset(self) -> Vec2 { vec2(@progress() * off_desk, 0) }

pub fn Post.arriving_offset(self) -> Vec2 { vec2((@progress() - 1) * off_desk, 0) }

// Keepsakes lie in a row above the envelope.
pub fn Keepsake.center(self) -> Vec2 { vec2(22 + F32(@place) * 44, -24) }

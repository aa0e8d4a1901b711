// The visitor has one hand at the desk, but may have a mouse, a pen, several fingers and a keyboard
// to work it with.
import shading { Vec2 }
import ./world { Input }

pub type Pointer = device(id: Int) | keys

// A place is on the desk.
pub type Gesture = move_to(Vec2) | press_at(Vec2) | release

// `holder` is the pointer that's holding the hand down.
pub type Pointers { pub readonly holder: Pointer? = none }

pub fn Pointers.new() -> Pointers { Pointers {} }

// What the desk is to hear of one pointer's gesture.
pub fn Pointers.hear(edit self, pointer: Pointer, gesture: Gesture) -> List<Input> {
  // Whatever one pointer has begun, no other can move it or end it.
  claim if old @holder is some(holder) and holder != pointer {
    result.is_empty() and @holder == holder
  }

  // A press is heard whenever the hand is free, and it lasts until that pointer lets go.
  claim if (old @holder else pointer) == pointer and gesture is :press_at(_) {
    result.last() is some(:press) and @holder == pointer
  }

  claim if old @holder == pointer and gesture is :move_to(_) {
    result is [:point(_)] and @holder == pointer
  }

  claim if old @holder == pointer and gesture is :release {
    result is [:release] and @holder is none
  }

  // Only a press takes hold, so a pointer that's just passing can't lock the others out.
  claim if old @holder is none and gesture is not :press_at(_) { @holder is none }

  if @holder is some(holder) and holder != pointer { return [] }
  match gesture {
    :move_to(at) => [:point(at)]
    :press_at(at) => {
      @holder = pointer
      [:point(at), :press]
    }
    :release => if @holder.take() is none { [] } else { [:release] }
  }
}

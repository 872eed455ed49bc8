// What it takes to put back the child's last stroke.
import ./coat { Coat }
import ./grooming { Gesture }
import ./strand { Lie }

pub type Undo {
  // The last gesture that turned a strand, unless it has been taken back.
  pub readonly gesture: Gesture? = none,
  // Each strand that it has turned, and how that lay when it began.
  pub readonly lies: Map<Int, Lie> = Map(),
}

pub fn Undo.new() -> Undo { Undo {} }

// Notes one movement of a gesture, given his hairstyle on either side of it.
pub fn Undo.record(edit self, gesture: Gesture, before: [Lie], after: [Lie]) {
  if before == after { return }
  if @gesture != gesture { self = Undo { gesture } }
  for strand, lie in before {
    if lie != after[strand] and not @lies.has(strand) { @lies[strand] = lie }
  }
}

// Puts back the strands that were turned, and then has nothing left to take back.
pub fn Undo.apply(edit self, edit coat: Coat) {
  for strand in 0..coat.strands.size {
    if @lies.get(strand) is some(lie) { coat.restore(strand, lie) }
  }

  self = Undo {}
}

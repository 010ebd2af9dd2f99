// Questions that a few generated ones may well miss.
import ./levels { Level }
import ./machine { Side }
import ./question { Outcome, Question }

// The kinds of key.
pub type Kind = moves(Outcome, rope: Side) | jammed_ring | jammed_belt(is_followed_backward: Bool)

pub const kinds: List<Kind> = [
  :moves(:rises, :left),
  :moves(:rises, :right),
  :moves(:falls, :left),
  :moves(:falls, :right),
  :jammed_ring,
  :jammed_belt(false),
  :jammed_belt(true),
]

pub fn Kind.question(self) -> Question {
  for seed in 0..200 {
    candidate = Question(:medium, u64(seed))
    if @fits(candidate) { return candidate }
  }

  panic("one kind of question is hardly ever made")
}

fn Kind.fits(self, candidate: Question) -> Bool {
  match (self, candidate.verdict) {
    (:moves(outcome, rope), _) => candidate.outcome() == outcome and candidate.rope() == rope
    (:jammed_ring, :jammed(jam)) => jam.round.all(link => link.coupling is :mesh)
    (:jammed_belt(is_followed_backward), :jammed(jam)) => candidate.machine.belts.any(belt => {
      link = candidate.machine.belt_link(belt)
      jam.round.has(if is_followed_backward { link.reversed() } else { link })
    })
    else => false
  }
}

// The levels and numbers of rare keys on which a tag is short of room.
pub const crowded: List<(Level, u64)> = [
  (:hard, 509552),   // beside the motor's arrowhead
  (:medium, 81659),  // the same
  (:hard, 12598),    // beside that arrow's tail
  (:hard, 19783),    // with an arrow right up to its round end
  (:hard, 23098),    // with a size right up to its round end
  (:medium, 79918),  // beside a size
  (:hard, 670),      // beside the bucket
  (:hard, 23795),    // the same
  (:hard, 23501),    // under the bucket's sloping side
  (:hard, 583),      // among gears
  (:hard, 26735),    // with less than a pixel to spare on its rim
  (:hard, 6752),     // with no room on its rim
  (:hard, 38126),    // the same
  (:hard, 504123),   // the farthest from its rim that was found
]

// A question for each kind of key, since a few generated ones may well miss a kind.
import ./machine { Side }
import ./question { Outcome, Question }

pub type Case = moves(Outcome, rope: Side) | jammed_ring | jammed_belt(is_followed_backward: Bool)

pub const all: List<Case> = [
  :moves(:rises, :left),
  :moves(:rises, :right),
  :moves(:falls, :left),
  :moves(:falls, :right),
  :jammed_ring,
  :jammed_belt(false),
  :jammed_belt(true),
]

pub fn Case.question(self) -> Question {
  for seed in 0..200 {
    candidate = Question(:medium, u64(seed))
    if @fits(candidate) { return candidate }
  }

  panic("one kind of question is hardly ever made")
}

fn Case.fits(self, candidate: Question) -> Bool {
  match (self, candidate.verdict) {
    (:moves(outcome, rope), _) => candidate.outcome() == outcome and candidate.rope() == rope
    (:jammed_ring, :jammed(jam)) => jam.round.all(link => link.coupling is :mesh)
    (:jammed_belt(is_followed_backward), :jammed(jam)) => candidate.machine.belts.any(belt => {
      link = candidate.machine.belt_link(belt)
      jam.round.has(if is_followed_backward { link.reversed() } else { link })
    })
    else => false
  }
}

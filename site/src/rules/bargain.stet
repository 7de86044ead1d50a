// An offer that the drover has taken, and what has become of it.
import json { Json }
import ./inns { Terms }
import ./trail { Trail }

pub type Loss = out_of_reach | too_late | too_few_geese
pub type Outcome = open | kept | lost(Loss)

pub data Bargain { terms: Terms, outcome: Outcome = :open }

pub Loss is Json
pub Outcome is Json
pub Bargain is Json

pub fn Bargain.is_open(self) -> Bool { @outcome is :open }

// Why these terms can no longer be met, if they can't. A flock takes its way in the morning, so
// that's the reason given if the same day's end would have been another.
pub fn loss_of(terms: Terms, trail: Trail, days_spent: Int, in_hand: Int) -> Loss? {
  inn = terms.inn
  if not trail.next_stop().leads_to(inn.town) { return :out_of_reach }
  if days_spent > inn.last_day { return :too_late }
  if days_spent == inn.last_day and trail.place() != inn.town { return :too_late }
  if in_hand < terms.geese { :too_few_geese } else { none }
}

// Marks each open bargain that can no longer be kept.
pub fn note_losses(edit bargains: List<Bargain>, trail: Trail, days_spent: Int, in_hand: Int) {
  for edit bargain in bargains {
    if bargain.is_open() and loss_of(bargain.terms, trail, days_spent, in_hand) is some(loss) {
      bargain.outcome = :lost(loss)
    }
  }
}

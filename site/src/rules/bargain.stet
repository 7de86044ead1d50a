// An offer that the drover has taken, and what has become of it.
import json { Json }
import ./inns { Terms }
import ./ledger { Entry }
import ./trail { Trail }

part lemmas/bargain

pub type Loss = out_of_reach | too_late | too_few_geese
pub type Outcome = open | kept | lost(Loss)

pub data Bargain { terms: Terms, outcome: Outcome = :open }

pub Loss is Json
pub Outcome is Json
pub Bargain is Json

pub fn Bargain.is_open(self) -> Bool { @outcome is :open }

// No inn has two bargains. Each has one pledge paid, and one returned just if it's kept. No other
// pledge is in the ledger, and each is a shilling a goose.
pub spec fn are_pledged(bargains: [Bargain], pledges: [Entry]) -> Bool {
  opaque
  are_distinct = every later in 0..bargains.size {
    every earlier in 0..later { bargains[earlier].terms.inn != bargains[later].terms.inn }
  }

  are_entered = every bargain in bargains {
    pledges.count(entry => entry.item == :expense(:pledge(bargain.terms.inn))) == 1
      and pledges.count(entry => entry.item == :pledge_returned(bargain.terms.inn))
        == if bargain.outcome == :kept { 1 } else { 0 }
  }

  are_distinct and are_entered and every entry in pledges {
    any bargain in bargains {
      (inn, pence) = (bargain.terms.inn, bargain.terms.geese * 12)
      (entry.item == :expense(:pledge(inn)) and entry.pence == -pence)
        or (entry.item == :pledge_returned(inn) and entry.pence == pence)
    }
  }
}

// Why these terms can no longer be met, if they can't. A flock takes its way in the morning, so
// that's the reason given if the same day's end would have been another.
pub fn loss_of(terms: Terms, trail: Trail, days_spent: Int, in_hand: Int) -> Loss? {
  inn = terms.inn
  if not trail.next_stop().leads_to(inn.town) { return :out_of_reach }
  if days_spent > inn.last_day { return :too_late }
  if days_spent == inn.last_day and trail.place() != inn.town { return :too_late }
  if in_hand < terms.geese { :too_few_geese } else { none }
}

// Marks each open bargain that can no longer be kept.
pub fn note_losses(edit bargains: List<Bargain>, trail: Trail, days_spent: Int, in_hand: Int) {
  claim bargains.size == old bargains.size
  claim every index, was in old bargains {
    bargains[index]
      == if was.is_open() and loss_of(was.terms, trail, days_spent, in_hand) is some(loss) {
        Bargain { ..was, outcome: :lost(loss) }
      } else {
        was
      }
  }

  for edit bargain in bargains {
    if bargain.is_open() and loss_of(bargain.terms, trail, days_spent, in_hand) is some(loss) {
      bargain.outcome = :lost(loss)
    }
  }
}

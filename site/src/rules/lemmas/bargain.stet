// Steps in the proofs that taking, keeping and losing a bargain leave the pledges true.
part of bargain

pub proof fn taking_pays_once(bargains: [Bargain], pledges: [Entry], taken: Bargain, paid: Entry) {
  require are_pledged(bargains, pledges), taken.outcome == :open
  require every bargain in bargains { bargain.terms.inn != taken.terms.inn }
  require paid.item == :expense(:pledge(taken.terms.inn)), paid.pence == -taken.terms.geese * 12
  claim are_pledged(bargains + [taken], pledges + [paid])
}

pub proof fn keeping_repays_once(
  before: [Bargain],
  after: [Bargain],
  pledges: [Entry],
  kept: Int,
  repaid: Entry,
) {
  require are_pledged(before, pledges), 0 <= kept < before.size, before[kept].outcome == :open
  require after == before.with_item_at(kept, Bargain { ..before[kept], outcome: :kept })
  require repaid.item == :pledge_returned(before[kept].terms.inn)
  require repaid.pence == before[kept].terms.geese * 12
  claim are_pledged(after, pledges + [repaid])
}

pub proof fn losing_repays_nothing(before: [Bargain], after: [Bargain], pledges: [Entry]) {
  require are_pledged(before, pledges), after.size == before.size
  require every index, was in before {
    after[index].terms == was.terms and (after[index].outcome == :kept) == (was.outcome == :kept)
  }

  claim are_pledged(after, pledges)
}

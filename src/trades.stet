// Looks for ways to mend a turn in which everyone who gives one up takes another.
import ./draft { Draft }
import ./workload

// The turn at this index goes to `taker`.
pub data Transfer { at: Size, taker: Text }

// A turn that its owner can put into a trade.
pub data Offer { at: Size, owner: Text, is_broken: Bool }

// A turn from outside its owner's tenancy isn't offered, since they have nothing to make up for.
pub fn offers(draft: Draft) -> List<Offer> {
  claim every offer in result { draft.may_move(offer.at) }

  var found = List<Offer>()
  for at, turn in draft.calendar.turns {
    if not draft.may_move(at) or draft.holders[at] != turn.holder { continue }
    owner = turn.holder.owner() else continue
    if draft.calendar.is_tenant(owner, turn.week) {
      found.push(Offer { at, owner, is_broken: draft.is_broken(at) })
    }
  }

  found
}

// Whether each turn may move, and goes to someone who is home for it.
pub spec fn is_allowed(draft: Draft, trade: [Transfer]) -> Bool {
  every transfer in trade {
    draft.may_move(transfer.at) and draft.is_free(transfer.taker, transfer.at)
  }
}

// A swap is between two turns, and a chain is among three.
pub type Kind = swap | chain

// Returns the best trade of this kind that mends the broken turn, with that turn first.
pub fn find(draft: Draft, kind: Kind, broken: Offer, offers: [Offer]) -> List<Transfer>? {
  proved require draft.may_move(broken.at) and every offer in offers { draft.may_move(offer.at) }
  claim if result is some(trade) { is_allowed(draft, trade) }

  match kind {
    :swap => {
      partner = try best_swap(draft, broken, offers)
      [pass_on(broken, partner), pass_on(partner, broken)]
    }
    :chain => {
      (second, third) = try best_chain(draft, broken, offers)
      [pass_on(broken, second), pass_on(second, third), pass_on(third, broken)]
    }
  }
}

fn pass_on(giver: Offer, taker: Offer) -> Transfer { Transfer { at: giver.at, taker: taker.owner } }

fn can_pass_on(draft: Draft, giver: Offer, taker: Offer) -> Bool {
  draft.is_free(taker.owner, giver.at)
}

fn can_swap(draft: Draft, first: Offer, second: Offer) -> Bool {
  can_pass_on(draft, first, second) and can_pass_on(draft, second, first)
}

fn best_swap(draft: Draft, broken: Offer, offers: [Offer]) -> Offer? {
  proved require draft.may_move(broken.at) and every offer in offers { draft.may_move(offer.at) }
  claim if result is some(partner) { offers.has(partner) and can_swap(draft, broken, partner) }
  claim (result is none) == every offer in offers { not can_swap(draft, broken, offer) }

  partners = offers.filter(offer => can_swap(draft, broken, offer))
  partners.min_by(offer => upheaval(draft, [broken, offer]))
}

// This only runs if there's no swap, so the three turns it finds have three different owners.
fn best_chain(draft: Draft, broken: Offer, offers: [Offer]) -> (Offer, Offer)? {
  proved require draft.may_move(broken.at) and every offer in offers { draft.may_move(offer.at) }
  claim if result is some((second, third)) { is_chain(draft, broken, second, third) }

  thirds = offers.filter(third => can_pass_on(draft, third, broken))
  var chains = List<(Offer, Offer)>()
  for second in offers {
    invariant every chain in chains { is_chain(draft, broken, chain.0, chain.1) }

    if not can_pass_on(draft, broken, second) { continue }
    endings = thirds.filter(third => can_pass_on(draft, second, third))
    third = endings.min_by(ending => upheaval(draft, [broken, second, ending])) else continue
    chains.push((second, third))
  }

  chains.min_by(((second, third)) => upheaval(draft, [broken, second, third]))
}

spec fn is_chain(draft: Draft, first: Offer, second: Offer, third: Offer) -> Bool {
  draft.may_move(first.at)
    and draft.may_move(second.at)
    and draft.may_move(third.at)
    and can_pass_on(draft, first, second)
    and can_pass_on(draft, second, third)
    and can_pass_on(draft, third, first)
}

// Scores a trade in which each turn goes to the owner of the next. Lower is better. In order of
// importance, it counts the working turns that move, the other chores that their takers have in the
// same weeks, the difference in effort, and the days between the turns.
fn upheaval(draft: Draft, ring: [Offer]) -> (Int, Int, Int, Int) {
  var crowding = 0, unevenness = 0, distance = 0
  for position, offer in ring {
    next = ring[(position + 1) % ring.size]
    crowding += workload.turns_that_week(draft, next.owner, offer.at)
    unevenness += (draft.turn(offer.at).effort - draft.turn(next.at).effort).abs()
    distance += (draft.turn(offer.at).week - draft.turn(next.at).week).abs()
  }

  (ring.count(offer => not offer.is_broken), crowding, unevenness, distance)
}

// Looks for ways to mend a turn in which everyone who gives one up takes another.
import ./draft { Draft }
import ./workload

// The turn at this index goes to `taker`.
pub data Transfer { at: Size, taker: Text }

// A turn that its owner can put into a trade.
pub data Offer { at: Size, owner: Text, is_broken: Bool }

// A turn from outside its owner's tenancy isn't offered, since they have nothing to make up for.
pub fn offers(draft: Draft) -> List<Offer> {
  claim every offer in result { draft.may_move(offer.at) }

  var found = List<Offer>()
  for at, turn in draft.calendar.turns {
    invariant every offer in found { draft.may_move(offer.at) }

    if not draft.may_move(at) or draft.holders[at] != turn.holder { continue }
    owner = turn.holder.owner() else continue
    if draft.calendar.is_tenant(owner, turn.week) {
      found.push(Offer { at, owner, is_broken: draft.is_broken(at) })
    }
  }

  found
}

// Whether each turn may move, and goes to someone who is home for it.
pub spec fn is_allowed(draft: Draft, trade: [Transfer]) -> Bool {
  every transfer in trade {
    draft.may_move(transfer.at) and draft.is_free(transfer.taker, transfer.at)
  }
}

// Returns the best exchange of a broken turn for one other, with the broken turn first.
pub fn find_swap(draft: Draft, broken: Offer, offers: [Offer]) -> List<Transfer>? {
  proved require draft.may_move(broken.at) and every offer in offers { draft.may_move(offer.at) }
  claim if result is some(trade) { is_allowed(draft, trade) }
  claim (result is none) == every offer in offers { not can_swap(draft, broken, offer) }

  partners = offers.filter(offer => can_swap(draft, broken, offer))
  partner = try partners.min_by(offer => upheaval(draft, [broken, offer]))
  [
    Transfer { at: broken.at, taker: partner.owner },
    Transfer { at: partner.at, taker: broken.owner },
  ]
}

fn can_swap(draft: Draft, first: Offer, second: Offer) -> Bool {
  draft.is_free(second.owner, first.at) and draft.is_free(first.owner, second.at)
}

// Scores a trade in which each turn goes to the owner of the next. Lower is better. In order of
// importance, it counts the working turns that move, the other chores that their takers have in the
// same weeks, the difference in effort, and the days between the turns.
fn upheaval(draft: Draft, ring: [Offer]) -> (Int, Int, Int, Int) {
  var crowding = 0, unevenness = 0, distance = 0
  for position, offer in ring {
    next = ring[(position + 1) % ring.size]
    crowding += workload.turns_that_week(draft, next.owner, offer.at)
    unevenness += (draft.turn(offer.at).effort - draft.turn(next.at).effort).abs()
    distance += (draft.turn(offer.at).week - draft.turn(next.at).week).abs()
  }

  (ring.count(offer => not offer.is_broken), crowding, unevenness, distance)
}

// Looks for ways to mend a turn in which everyone who gives one up takes another.
import ./calendar { Calendar, chores_in }
import ./draft { Draft, is_allowed }
import ./precedence { can_start, is_tradable }
import ./steps { Kind, Transfer, is_called_for }

// A turn that its owner can put into a trade.
pub data Offer { at: Size, owner: Text, is_broken: Bool }

pub spec fn is_valid(draft: Draft, offer: Offer) -> Bool {
  draft.is_available(offer.at) and is_true_to(draft.calendar, draft.today, offer)
}

pub spec fn is_true_to(calendar: Calendar, today: Int, offer: Offer) -> Bool {
  calendar.turns.get(offer.at) is some(turn)
    and turn.holder.owner() == offer.owner
    and calendar.is_tenant(offer.owner, turn.week)
    and offer.is_broken == steps.is_broken(calendar, offer.at, today)
}

pub spec fn are_complete(draft: Draft, offers: [Offer]) -> Bool {
  every at in 0..draft.holders.size {
    if is_tradable(draft, at) {
      any offer in offers { offer.at == at }
    }
  }
}

// A turn from outside its owner's tenancy isn't offered, since they have nothing to make up for.
pub fn offers(draft: Draft) -> List<Offer> {
  claim every offer in result { is_valid(draft, offer) }
  claim are_complete(draft, result)

  var found = List<Offer>()
  for at, turn in draft.calendar.turns {
    invariant every done in 0..at {
      if is_tradable(draft, done) {
        any offer in found { offer.at == done }
      }
    }

    if not draft.is_available(at) { continue }
    owner = turn.holder.owner() else continue
    if draft.calendar.is_tenant(owner, turn.week) {
      found.push(Offer { at, owner, is_broken: draft.is_broken(at) })
    }
  }

  found
}

// Returns the best trade of this kind that mends the broken turn, with that turn first.
pub fn find(draft: Draft, kind: Kind, broken: Offer, offers: [Offer]) -> List<Transfer>? {
  proved require is_valid(draft, broken) and broken.is_broken
  proved require every offer in offers { is_valid(draft, offer) }
  claim if result is some(trade) {
    is_allowed(draft, trade) and is_called_for(:traded(kind, trade), draft.calendar, draft.today)
  }

  claim if result is some(trade) { trade[0].at == broken.at }
  claim if result is none and are_complete(draft, offers) { not can_start(draft, kind, broken.at) }

  match kind {
    :swap => {
      partner = try best_swap(draft, broken, offers)
      [pass_on(broken, partner), pass_on(partner, broken)]
    }
    :chain => {
      (second, third) = try best_chain(draft, broken, offers)
      [pass_on(broken, second), pass_on(second, third), pass_on(third, broken)]
    }
  }
}

fn pass_on(giver: Offer, taker: Offer) -> Transfer { Transfer { at: giver.at, taker: taker.owner } }

fn can_pass_on(draft: Draft, giver: Offer, taker: Offer) -> Bool {
  giver.owner != taker.owner and draft.is_free(taker.owner, giver.at)
}

fn can_swap(draft: Draft, first: Offer, second: Offer) -> Bool {
  can_pass_on(draft, first, second) and can_pass_on(draft, second, first)
}

fn best_swap(draft: Draft, broken: Offer, offers: [Offer]) -> Offer? {
  proved require draft.may_move(broken.at) and every offer in offers { draft.may_move(offer.at) }
  claim if result is some(partner) { offers.has(partner) and can_swap(draft, broken, partner) }
  claim (result is none) == every offer in offers { not can_swap(draft, broken, offer) }
  claim if result is some(partner) {
    every offer in offers {
      if can_swap(draft, broken, offer) {
        score(draft, [broken, partner]) <= score(draft, [broken, offer])
      }
    }
  }

  partners = offers.filter(offer => can_swap(draft, broken, offer))
  partners.min_by(offer => upheaval(draft, [broken, offer]))
}

fn best_chain(draft: Draft, broken: Offer, offers: [Offer]) -> (Offer, Offer)? {
  proved require draft.may_move(broken.at) and every offer in offers { draft.may_move(offer.at) }
  claim if result is some((second, third)) {
    offers.has(second) and offers.has(third) and is_chain(draft, broken, second, third)
  }

  claim every second in offers {
    every third in offers {
      if is_chain(draft, broken, second, third) {
        result is some(best) and is_no_worse(draft, broken, best, second, third)
      }
    }
  }

  thirds = offers.filter(third => can_pass_on(draft, third, broken))
  var chains = List<(Offer, Offer)>()
  for done, second in offers {
    invariant every tried in offers[..done] {
      every third in offers {
        if is_chain(draft, broken, tried, third) {
          any chain in chains { is_no_worse(draft, broken, chain, tried, third) }
        }
      }
    }

    invariant every chain in chains {
      offers.has(chain.0) and offers.has(chain.1) and is_chain(draft, broken, chain.0, chain.1)
    }

    if not can_pass_on(draft, broken, second) { continue }
    endings = thirds.filter(third => can_pass_on(draft, second, third))
    prove every ending in endings { offers.has(ending) and draft.may_move(ending.at) }
    third = endings.min_by(ending => upheaval(draft, [broken, second, ending])) else continue
    chains.push((second, third))
  }

  chains.min_by(((second, third)) => upheaval(draft, [broken, second, third]))
}

spec fn is_no_worse(
  draft: Draft,
  first: Offer,
  rest: (Offer, Offer),
  second: Offer,
  third: Offer,
) -> Bool {
  score(draft, [first, rest.0, rest.1]) <= score(draft, [first, second, third])
}

spec fn is_chain(draft: Draft, first: Offer, second: Offer, third: Offer) -> Bool {
  draft.may_move(first.at)
    and draft.may_move(second.at)
    and draft.may_move(third.at)
    and can_pass_on(draft, first, second)
    and can_pass_on(draft, second, third)
    and can_pass_on(draft, third, first)
}

// Scores a trade in which each turn goes to the owner of the next. Lower is better. In order of
// importance, it counts the working turns that move, the other chores that their takers have in the
// same weeks, the difference in effort, and the days between the turns.
fn upheaval(draft: Draft, ring: [Offer]) -> (Int, Int, Int, Int) {
  proved require 2 <= ring.size <= 3 and every offer in ring { offer.at < draft.holders.size }
  claim result == score(draft, ring)

  var crowding = 0, unevenness = 0, distance = 0
  for position, offer in ring {
    next = ring.get(position + 1) else ring[0]
    turn = draft.turn(offer.at)
    next_turn = draft.turn(next.at)
    crowding += draft.chores_that_week(next.owner, offer.at)
    unevenness += (turn.effort - next_turn.effort).abs()
    distance += (turn.week - next_turn.week).abs()
  }

  (ring.count(offer => not offer.is_broken), crowding, unevenness, distance)
}

// This is what the claims mean by the best trade. Going once round two or three turns covers the
// gap between the least and the greatest twice.
spec fn score(draft: Draft, ring: [Offer]) -> (Int, Int, Int, Int) {
  opaque
  a = ring[0]
  b = ring[1]
  c = ring[ring.size - 1]
  turns = draft.calendar.turns
  (
    ring.count(offer => not offer.is_broken),
    chores_in(draft.calendar, draft.holders, b.owner, turns[a.at].week)
      + chores_in(draft.calendar, draft.holders, a.owner, turns[c.at].week)
      + if ring.size == 3 {
        chores_in(draft.calendar, draft.holders, c.owner, turns[b.at].week)
      } else {
        0
      },
    2 * spread(turns[a.at].effort, turns[b.at].effort, turns[c.at].effort),
    2 * spread(turns[a.at].week, turns[b.at].week, turns[c.at].week),
  )
}

spec fn spread(a: Int, b: Int, c: Int) -> Int { max(a, max(b, c)) - min(a, min(b, c)) }

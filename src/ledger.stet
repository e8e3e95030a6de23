// The favors that roommates owe each other, in effort points.
import ./calendar { Points }

pub data Favor { debtor: Text, creditor: Text, points: Points, reason: Text = "" }

// Returns the points that each person is due, less those that they owe.
pub fn balances(favors: [Favor]) -> Map<Text, Int> {
  claim result.values().sum() == 0
  claim every name: Text { (result.get(name) else 0) == net_due(favors, name) }

  var totals = Map<Text, Int>()
  for at, favor in favors {
    invariant totals.values().sum() == 0
    invariant every name: Text { (totals.get(name) else 0) == net_due(favors[..at], name) }

    totals.get_or_insert(favor.debtor, 0) -= favor.points
    totals.get_or_insert(favor.creditor, 0) += favor.points
  }

  totals
}

pub spec fn net_due(favors: [Favor], name: Text) -> Int {
  favors.sum(favor => if favor.creditor == name { favor.points } else { 0 })
    - favors.sum(favor => if favor.debtor == name { favor.points } else { 0 })
}

pub fn is_even(favors: [Favor]) -> Bool {
  claim result == every name: Text { net_due(favors, name) == 0 }

  balances(favors).all((_, points) => points == 0)
}

pub fn balance_line(favors: [Favor]) -> Text {
  var owing = List<Text>(), due = List<Text>()
  for name, points in balances(favors) {
    if points < 0 { owing.push("{name} owes {-points}") }
    if points > 0 { due.push("{name} is due {points}") }
  }

  if owing.is_empty() { "Balance: all even" } else { "Balance: {(owing + due).join(", ")}" }
}

pub fn Favor.line(self) -> Text { "{@debtor} owes {@creditor} {@points}  # {@reason}" }

// The rules for following a shortage from shelf to shelf.
//
// A unit that's picked as a substitute is a *loan* from its shelf. If that shelf then runs out, its
// own customers would have had those units, so their shortfall is blamed on whatever caused the
// loans. Their substitutes are loans from the next shelf, with the same root, and so on.
import sql { Row }
import ./values { Sku }

// Some units that were lent or were missing, and why.
pub data Share {
  root: Sku,  // The product whose shortage began the chain.
  via: Sku,   // The link before this one: the product that the lent units stood in for.
  units: Size,
}

pub Share is Row

pub spec fn total(shares: [Share]) -> Int { shares.sum(share => share.units) }

pub spec fn due_to(shares: [Share], root: Sku) -> Int {
  shares.sum(share => if share.root == root { share.units } else { 0 })
}

pub spec fn with_cause(shares: [Share], root: Sku, via: Sku) -> Int {
  shares.sum(share => if share.root == root and share.via == via { share.units } else { 0 })
}

// How many of the first `count` units are due to `root`.
pub spec fn among_first(shares: [Share], count: Int, root: Sku) -> Int {
  claim 0 <= result <= due_to(shares, root)
  claim if count <= 0 { result == 0 }
  claim if count >= total(shares) { result == due_to(shares, root) }

  last = shares.last() else return 0
  older = shares[..shares.size - 1]
  reached = min(max(count - total(older), 0), last.units)
  among_first(older, count, root) + if last.root == root { reached } else { 0 }
}

// Whether `rest` has the roots that follow the first `used` units of `shares`, in the same order.
pub spec fn is_left_after(rest: [Share], shares: [Share], used: Int) -> Bool {
  every root: Sku, end: Int {
    if end >= used {
      among_first(shares, used, root) + among_first(rest, end - used, root)
        == among_first(shares, end, root)
    }
  }
}

// Removes up to `wanted` units from the front, and returns them.
pub fn draw(edit shares: List<Share>, wanted: Size) -> List<Share> {
  claim total(result) + total(shares) == total(old shares)
  claim total(result) == min(wanted, total(old shares))
  claim every root: Sku {
    due_to(result, root) + due_to(shares, root) == due_to(old shares, root)
  }

  claim every root: Sku, sku: Sku {
    with_cause(result, root, sku) + with_cause(shares, root, sku)
      == with_cause(old shares, root, sku)
  }

  // It takes the oldest units, and the rest stay in order.
  claim every root: Sku {
    due_to(result, root) == among_first(old shares, wanted, root)
  }

  claim is_left_after(shares, old shares, wanted)

  var drawn = List<Share>(), rest = List<Share>(), left = wanted
  for at, share in shares {
    invariant total(drawn) + left == wanted and total(drawn) + total(rest) == total(shares[..at])
    invariant every root: Sku {
      due_to(drawn, root) + due_to(rest, root) == due_to(shares[..at], root)
    }

    invariant every root: Sku, sku: Sku {
      with_cause(drawn, root, sku) + with_cause(rest, root, sku)
        == with_cause(shares[..at], root, sku)
    }

    invariant left == 0 or rest.is_empty()
    invariant every root: Sku, end: Int {
      if end >= wanted {
        due_to(drawn, root) + among_first(rest, end - wanted, root)
          == among_first(shares[..at], end, root)
      }
    }

    units = min(left, share.units)
    if units > 0 { drawn.push(Share { ..share, units }) }
    if units < share.units { rest.push(Share { ..share, units: share.units - units }) }
    left -= units
  }

  shares = rest
  drawn
}

// Removes up to `gone.units` units that have its cause, the oldest first. Returns how many of them
// weren't there.
fn cancel(edit shares: List<Share>, gone: Share) -> Size {
  claim result == max(gone.units - with_cause(old shares, gone.root, gone.via), 0)
  claim every root: Sku, via: Sku {
    with_cause(shares, root, via)
      == with_cause(old shares, root, via)
        - if root == gone.root and via == gone.via { gone.units - result } else { 0 }
  }

  var rest = List<Share>(), left = gone.units
  for share in shares {
    units = if share.root == gone.root and share.via == gone.via {
      min(left, share.units)
    } else {
      0
    }

    if units < share.units { rest.push(Share { ..share, units: share.units - units }) }
    left -= units
  }

  shares = rest
  left
}

// Shares with the same cause are kept as one, so that a busy shelf's list stays short.
fn merge(edit shares: List<Share>, new: Share) {
  claim total(shares) == total(old shares) + new.units
  claim every root: Sku {
    due_to(shares, root) == due_to(old shares, root) + if root == new.root { new.units } else { 0 }
  }

  claim every root: Sku, via: Sku {
    with_cause(shares, root, via)
      == with_cause(old shares, root, via)
        + if root == new.root and via == new.via { new.units } else { 0 }
  }

  if shares.find_where(share => share.root == new.root and share.via == new.via) is some(at) {
    shares[at].units += new.units
  } else {
    shares.push(new)
  }
}

// What one shelf has lent and not had made good, oldest first.
pub data Loans {
  missed: List<Share> = [],  // The shelf has run out since it lent these.
  recent: List<Share> = [],
}

// Lends `units` in place of another product, for the first of that request's `causes`, and returns
// those.
pub fn Loans.lend(
  edit self,
  units: Size,
  in_place_of: Sku,
  edit causes: List<Share>,
) -> List<Share> {
  claim total(@recent) == total(old @recent) + min(units, total(old causes))
  claim @missed == old @missed

  // A loan keeps the root of the shortage that it fills, however long the chain has become.
  claim every root: Sku {
    due_to(@recent, root) + due_to(causes, root)
      == due_to(old @recent, root) + due_to(old causes, root)
  }

  // Each new loan stands in place of that product, and the older ones stay as they were.
  claim every root: Sku, via: Sku {
    with_cause(@recent, root, via) - with_cause(old @recent, root, via)
      == if via == in_place_of { due_to(old causes, root) - due_to(causes, root) } else { 0 }
  }

  // It uses up the first of the causes, and the rest stay in order.
  claim every root: Sku {
    due_to(@recent, root) == due_to(old @recent, root) + among_first(old causes, units, root)
  }

  claim is_left_after(causes, old causes, units)
  claim every root: Sku { due_to(result, root) == among_first(old causes, units, root) }

  drawn = draw(edit causes, units)
  for at, cause in drawn {
    invariant every root: Sku {
      due_to(@recent, root) == due_to(old @recent, root) + due_to(drawn[..at], root)
    }

    invariant every root: Sku, via: Sku {
      with_cause(@recent, root, via) - with_cause(old @recent, root, via)
        == if via == in_place_of { due_to(drawn[..at], root) } else { 0 }
    }

    merge(edit @recent, Share { ..cause, via: in_place_of })
  }

  drawn
}

// Makes loans good with units that have arrived from outside.
pub fn Loans.repay(edit self, units: Size) {
  spec owed = total(old @missed) + total(old @recent)
  claim total(@missed) + total(@recent) == max(owed - units, 0)

  // No loan ever grows.
  claim every root: Sku, via: Sku {
    with_cause(@missed, root, via) <= with_cause(old @missed, root, via)
      and with_cause(@recent, root, via) <= with_cause(old @recent, root, via)
  }

  // Loans that the shelf has already missed are made good first.
  claim total(@missed) == max(total(old @missed) - units, 0)

  repaid = draw(edit @missed, units).sum(share => share.units)
  _ = draw(edit @recent, units - repaid)
}

// Takes back the blame for some loans. The shelf has already missed them, so they aren't listed
// again.
pub fn Loans.owe_again(edit self, shares: [Share]) {
  claim @missed == shares + old @missed and @recent == old @recent

  @missed = shares + @missed
}

// Some units of one pick, which are back on their shelf. A pick's last units are the first to come
// back.
pub data Restock {
  units: Size,
  still_out: Size,
  in_place_of: Sku,
  picked_for: List<Share>,
  was_missed: Bool,  // Whether the shelf has run out since the pick.
}

// Makes loans good with a substitute that has come back.
pub fn Loans.take_back(edit self, restock: Restock) {
  // Each unit makes good one loan for the shortage that it was picked for, while there are any, and
  // leaves all others alone.
  claim every root: Sku, via: Sku {
    back = if via == restock.in_place_of {
      among_first(restock.picked_for, restock.still_out + restock.units, root)
        - among_first(restock.picked_for, restock.still_out, root)
    } else {
      0
    }

    is_made_good(self, old self, root, via, back, restock.was_missed)
  }

  var rest = copy restock.picked_for
  _ = draw(edit rest, restock.still_out)
  returned = draw(edit rest, restock.units)

  for at, cause in returned {
    invariant every root: Sku, via: Sku {
      back = if via == restock.in_place_of { due_to(returned[..at], root) } else { 0 }
      is_made_good(self, old self, root, via, back, restock.was_missed)
    }

    var loan = Share { ..cause, via: restock.in_place_of }
    if restock.was_missed { loan.units = cancel(edit @missed, loan) }
    _ = cancel(edit @recent, loan)
  }
}

// Whether `units` have come off the loans with one cause. Units that the shelf has missed come off
// its missed loans first, and others never do.
spec fn is_made_good(
  after: Loans,
  before: Loans,
  root: Sku,
  via: Sku,
  units: Int,
  was_missed: Bool,
) -> Bool {
  missed = with_cause(before.missed, root, via)
  off_missed = if was_missed { min(units, missed) } else { 0 }
  with_cause(after.missed, root, via) == missed - off_missed
    and with_cause(after.recent, root, via)
      == max(with_cause(before.recent, root, via) - (units - off_missed), 0)
}

// Notes that the shelf is empty. Returns the loans that helped to empty it, each only once.
pub fn Loans.run_out(edit self) -> List<Share> {
  claim result == old @recent and @recent.is_empty() and @missed == old @missed + result

  @missed.extend(@recent)
  replace(edit @recent, [])
}

// Says why a customer went `short` units without this shelf's product, `sku`. The product's own
// shortage comes first, since that much would have been substituted whatever the shelf had lent.
pub fn Loans.blame(edit self, sku: Sku, short: Size) -> List<Share> {
  // Each missing unit is blamed exactly once.
  claim total(result) == short

  // Loans explain all that they can.
  claim total(old @missed) - total(@missed) == min(short, total(old @missed))
  claim @recent == old @recent

  // Another product is blamed for no more than it took, and never twice for the same unit.
  claim every root: Sku {
    root == sku or due_to(result, root) + due_to(@missed, root) == due_to(old @missed, root)
  }

  claim every root: Sku, via: Sku {
    root == sku
      or with_cause(result, root, via) + with_cause(@missed, root, via)
        == with_cause(old @missed, root, via)
  }

  // The oldest loans are blamed first.
  claim every root: Sku {
    due_to(old @missed, root) - due_to(@missed, root) == among_first(old @missed, short, root)
  }

  knock_on = draw(edit @missed, short)
  own = short - knock_on.sum(share => share.units)
  if own == 0 { return knock_on }

  var causes: List<Share> = [Share { root: sku, via: sku, units: own }]
  causes.extend(knock_on)
  causes
}

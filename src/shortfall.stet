// The rules for one request's shortfall: which of its units have been filled, and which a lower
// quantity takes back.
import sql { Row }
import ./loans { Share, with_cause }
import ./requests { Request }
import ./values { Sku }

// The units that one round added for one cause.
pub data Part {
  id: Int,
  round_number: Int,
  last_movement: Int,  // The latest entry in its shelf's ledger, as of that round.
  share: Share,
  filled: Size = 0,  // By substitutes that the customer holds.
  ended: Size = 0,   // By the product itself, before a raise.
} where filled + ended <= share.units

pub Part is Row { skip filled, ended }

// The product's own shortage, and not a loan from its shelf, even one whose chain it began.
fn Part.is_own(self, sku: Sku) -> Bool { @share.via == sku }

fn Part.open(self) -> Size { @share.units - @filled - @ended }

// A recorded round. picking.Round explains its figures.
pub data PastRound is Row {
  number: Int,
  units_asked: Size,  // The request's quantity then, or the least that it's been lowered to since.
  units_served: Size,
  originals_held: Size,  // Its own units of the product that the customer still holds.
}

// A pick of another product, and the shortages that it was for.
pub data Substitute { round_number: Int, units_held: Size, picked_for: List<Share> }

// A pick's last units are the first to be refused.
fn Substitute.held_causes(self) -> List<Share> {
  var causes = copy @picked_for
  loans.draw(edit causes, @units_held)
}

pub data Shortfall { sku: Sku, rounds: List<PastRound>, parts: List<Part> }

// Works out what has become of each part, by going through the request's history. Each list is in
// the order that it was recorded.
pub fn Shortfall.new(
  request: Request,
  take parts: List<Part>,
  take rounds: List<PastRound>,
  substitutes: [Substitute],
) -> Shortfall {
  by_round = substitutes.group_by(substitute => substitute.round_number)
  var originals = 0
  for at, round in rounds {
    if by_round.get(round.number) is some(sent) {
      for cause in sent.flat_map(each => each.held_causes()) { fill(edit parts, cause) }
    }

    originals += round.originals_held
    next_asked = rounds.get(at + 1)?.units_asked else request.units
    if next_asked > round.units_asked { end_before_raise(edit parts, round, originals) }
  }

  Shortfall { sku: request.sku, rounds, parts }
}

spec fn open_for(parts: [Part], root: Sku, via: Sku) -> Int {
  parts.sum(part => {
    if part.share.root == root and part.share.via == via {
      part.share.units - part.filled - part.ended
    } else {
      0
    }
  })
}

// Has a substitute fill the earliest open units of its cause.
fn fill(edit parts: List<Part>, cause: Share) {
  // No cause is filled twice, and none is passed over.
  claim every root: Sku, via: Sku {
    filling = if root == cause.root and via == cause.via { cause.units } else { 0 }
    open_for(parts, root, via) == max(open_for(old parts, root, via) - filling, 0)
  }

  var left = cause.units
  for at in 0..parts.size {
    invariant left == 0 or open_for(parts[..at], cause.root, cause.via) == 0
    invariant every root: Sku, via: Sku {
      used = if root == cause.root and via == cause.via { cause.units - left } else { 0 }
      open_for(parts, root, via) == open_for(old parts, root, via) - used
    }

    if parts[at].share.root == cause.root and parts[at].share.via == cause.via {
      units = min(left, parts[at].open())
      parts[at].filled += units
      left -= units
    }
  }
}

// Notes that a request was raised after `round`. Whatever it was short by until then, and is no
// longer missing, has ended. `originals` is what the customer still holds of the product from the
// rounds up to that one. Substitutes fill the first units, so the product has filled the last.
fn end_before_raise(edit parts: List<Part>, round: PastRound, originals: Size) {
  short = parts.sum(part => if part.round_number <= round.number { part.share.units } else { 0 })
  still_missing = max(round.units_asked - originals, 0)

  // An earlier release may have left it short by more than it asked for.
  var left = max(min(short - still_missing, originals) - parts.sum(part => part.ended), 0)
  for at in reverse 0..parts.size {
    if parts[at].round_number <= round.number {
      units = min(left, parts[at].open())
      parts[at].ended += units
      left -= units
    }
  }
}

// All that the request is short by, even what has since been filled.
pub fn Shortfall.units(self) -> Int { @parts.sum(part => part.share.units) }

// The units that stay in the reports, but cover none that's missing now.
pub fn Shortfall.units_ended(self) -> Int { @parts.sum(part => part.ended) }

// The units that the next substitutes will fill, in order.
pub fn Shortfall.unfilled(self) -> List<Share> {
  @parts.map(part => Share { ..part.share, units: part.open() })
}

// The most that any round would have left missing, had the request been for no more than `units`.
fn most_missing(rounds: [PastRound], units: Size) -> Size {
  claim every round in rounds { min(round.units_asked, units) - round.units_served <= result }
  claim result == 0
    or any round in rounds { min(round.units_asked, units) - round.units_served == result }

  var most: Size = 0
  for round in rounds {
    most = max(most, min(round.units_asked, units) - round.units_served)
  }

  most
}

// Some units that are taken back from a part.
pub data Cut { part: Part, units: Size }

// What a request is no longer short by, once it's lowered to `units`.
pub fn Shortfall.cuts(self, units: Size) -> List<Cut> {
  spec was_short = @parts.sum(part => part.share.units)
  spec filled = @parts.sum(part => part.filled)
  spec short = was_short - result.sum(cut => cut.units)

  // It's short by what its rounds would have left missing, or by what its substitutes fill.
  claim short == max(min(most_missing(@rounds, units), was_short), filled)
  claim every cut in result {
    @parts.has(cut.part) and 0 < cut.units <= cut.part.share.units - cut.part.filled
  }

  // Nobody is short of more than they asked for.
  claim if filled <= units { short <= units }

  // The latest round's go first: the product's own, and then the others, last blamed first.
  in_order = @parts.sorted_by(part => (-part.round_number, not part.is_own(@sku), -part.id))
  surplus = max(@units() - most_missing(@rounds, units), 0)
  prove in_order.sum(part => part.share.units - part.filled) == was_short - filled

  var cuts = List<Cut>(), left = surplus
  for at, part in in_order {
    invariant cuts.sum(cut => cut.units) == surplus - left
    invariant left == max(surplus - in_order[..at].sum(each => each.share.units - each.filled), 0)

    taken = min(left, part.share.units - part.filled)
    if taken > 0 { cuts.push(Cut { part, units: taken }) }
    left -= taken
  }

  cuts
}

// The loans that some cuts give back to the shelf of `sku`, the first blamed first. `last_gain` is
// the latest entry in its ledger that added stock, and makes good what was blamed before it.
pub fn owed_again(sku: Sku, cuts: [Cut], last_gain: Int) -> List<Share> {
  // A shelf is owed again just the loans that lost their blame, unless it has gained stock since.
  claim every root: Sku, via: Sku {
    with_cause(result, root, via) == cuts.sum(cut => {
      is_owed = via != sku and cut.part.last_movement >= last_gain
      if is_owed and cut.part.share.root == root and cut.part.share.via == via {
        cut.units
      } else {
        0
      }
    })
  }

  cuts.reversed()
    .filter(cut => not cut.part.is_own(sku) and last_gain <= cut.part.last_movement)
    .map(cut => Share { ..cut.part.share, units: cut.units })
}

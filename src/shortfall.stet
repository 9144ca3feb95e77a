// The rules for one request's shortfall: which of its units have been filled, and which a lower
// quantity takes back.
import ./loans { Share }
import ./values { Sku }

// The units that one round added for one cause.
pub data Part {
  id: Int,
  round: Int,
  last_movement: Int,  // The latest entry in its shelf's ledger, as of that round.
  share: Share,
  filled: Size = 0,  // By substitutes that the customer holds.
} where filled <= share.units

// The product's own shortage, and not a loan from its shelf, even one whose chain it began.
fn Part.is_own(self, sku: Sku) -> Bool { @share.via == sku }

fn Part.open(self) -> Size { @share.units - @filled }

pub data Round {
  units_asked: Size,  // The request's quantity then, or the least that it's been lowered to since.
  units_served: Size,  // The units of the product that it left the customer holding.
  substitutes: List<Share>,  // What its substitutes were picked for, if the customer holds them.
}

pub data Shortfall { sku: Sku, rounds: List<Round>, parts: List<Part> }

// `parts` are as the rounds recorded them, in order.
pub fn Shortfall.new(sku: Sku, take rounds: List<Round>, take parts: List<Part>) -> Shortfall {
  for round in rounds {
    for cause in round.substitutes { fill(edit parts, cause) }
  }

  Shortfall { sku, rounds, parts }
}

spec fn open_for(parts: [Part], root: Sku, via: Sku) -> Int {
  parts.sum(part => {
    if part.share.root == root and part.share.via == via {
      part.share.units - part.filled
    } else {
      0
    }
  })
}

// Has a substitute fill the earliest open units of its cause.
fn fill(edit parts: List<Part>, cause: Share) {
  // No cause is filled twice, and none is passed over.
  claim every root: Sku, via: Sku {
    filling = if root == cause.root and via == cause.via { cause.units } else { 0 }
    open_for(parts, root, via) == max(open_for(old parts, root, via) - filling, 0)
  }

  var after = List<Part>(), left = cause.units
  for part in parts {
    is_its_cause = part.share.root == cause.root and part.share.via == cause.via
    units = if is_its_cause { min(left, part.open()) } else { 0 }
    after.push(Part { ..part, filled: part.filled + units })
    left -= units
  }

  parts = after
}

// The units that the next substitutes will fill, in order.
pub fn Shortfall.unfilled(self) -> List<Share> {
  @parts.map(part => Share { ..part.share, units: part.open() })
}

// The most that any round would have left missing, had the request been for no more than `units`.
fn most_missing(rounds: [Round], units: Size) -> Size {
  claim every round in rounds { min(round.units_asked, units) - round.units_served <= result }
  claim result == 0
    or any round in rounds { min(round.units_asked, units) - round.units_served == result }

  var most: Size = 0
  for round in rounds {
    most = max(most, min(round.units_asked, units) - round.units_served)
  }

  most
}

// Some units that are taken back from a part.
pub data Cut { part: Part, units: Size }

// What a request is no longer short by, once it's lowered to `units`.
pub fn Shortfall.cuts(self, units: Size) -> List<Cut> {
  spec was_short = @parts.sum(part => part.share.units)
  spec filled = @parts.sum(part => part.filled)
  spec short = was_short - result.sum(cut => cut.units)

  // It's short by what its rounds would have left missing, or by what its substitutes fill.
  claim short == max(min(most_missing(@rounds, units), was_short), filled)
  claim every cut in result {
    @parts.has(cut.part) and 0 < cut.units <= cut.part.share.units - cut.part.filled
  }

  // Nobody is short of more than they asked for.
  claim if filled <= units { short <= units }

  // The latest round's go first: the product's own, and then the others, last blamed first.
  var cuts = List<Cut>()
  var left = max(@parts.sum(part => part.share.units) - most_missing(@rounds, units), 0)
  for part in @parts.sorted_by(part => (-part.round, not part.is_own(@sku), -part.id)) {
    taken = min(left, part.open())
    if taken > 0 { cuts.push(Cut { part, units: taken }) }
    left -= taken
  }

  cuts
}

// The loans that some cuts give back to the shelf of `sku`, the first blamed first. `last_gain` is
// the latest entry in its ledger that added stock, and makes good what was blamed before it.
pub fn owed_again(sku: Sku, cuts: [Cut], last_gain: Int) -> List<Share> {
  cuts.reversed()
    .filter(cut => not cut.part.is_own(sku) and last_gain <= cut.part.last_movement)
    .map(cut => Share { ..cut.part.share, units: cut.units })
}

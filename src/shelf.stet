// The rules for one product's stock at one depot.
import ./values { Units, UnitsOrZero }

pub type Shelf { pub readonly available: Size }

pub fn Shelf.new(available: Size) -> Shelf { Shelf { available } }

pub fn Shelf.receive(edit self, units: Units) {
  claim @available == old @available + units

  @available += units
}

// Corrects the books to what someone has found on the shelf.
pub fn Shelf.recount(edit self, units: UnitsOrZero) {
  claim @available == units

  @available = units
}

// Returns false, and changes nothing, if the shelf doesn't have that many.
pub fn Shelf.remove(edit self, units: Units) -> Bool {
  claim result == (units <= old @available)
  claim @available == if result { old @available - units } else { old @available }

  if units > @available { return false }
  @available -= units
  true
}

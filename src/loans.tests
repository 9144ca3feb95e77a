fn share(root: Sku, via: Sku, units: Size) -> Share { Share { root, via, units } }

// Lends units in place of a product that's short for no reason but its own.
fn Loans.lend_for(edit self, sku: Sku, units: Size) {
  var causes: List<Share> = [share(sku, sku, units)]
  _ = @lend(units, sku, edit causes)
}

test "a shortage keeps its root from shelf to shelf" {
  var greek = Loans {}, vanilla = Loans {}
  greek.lend_for("plain", 3)
  expect greek.run_out() == [share("plain", "plain", 3)]
  expect greek.run_out().is_empty()

  var causes = greek.blame("greek", 4)
  expect causes == [share("greek", "greek", 1), share("plain", "plain", 3)]

  _ = vanilla.lend(3, "greek", edit causes)
  expect vanilla.recent == [share("greek", "greek", 1), share("plain", "greek", 2)]

  // Plain has been blamed for all that it took.
  expect greek.blame("greek", 1) == [share("greek", "greek", 1)]
}

test "the oldest loans are blamed first, and those with one cause are kept together" {
  var greek = Loans {}
  for sku in ["plain", "cherry", "plain"] { greek.lend_for(sku, 1) }
  _ = greek.run_out()
  expect greek.blame("greek", 2) == [share("plain", "plain", 2)]
  expect greek.blame("greek", 0).is_empty()
  expect greek.missed == [share("cherry", "cherry", 1)]
}

test "a delivery repays the oldest loans, and a return only its own" {
  var greek = Loans {}
  greek.lend_for("plain", 2)
  _ = greek.run_out()
  greek.lend_for("cherry", 3)

  picked_for: List<Share> = [share("cherry", "cherry", 3)]
  greek.take_back(Restock {
    units: 1,
    still_out: 2,
    in_place_of: "cherry",
    picked_for,
    was_missed: false,
  })

  expect greek
    == Loans { missed: [share("plain", "plain", 2)], recent: [share("cherry", "cherry", 2)] }
  greek.repay(3)
  expect greek == Loans { recent: [share("cherry", "cherry", 1)] }
}

test "a pick's last units are the first to come back, and may have been for no shortage" {
  picked_for: List<Share> = [share("greek", "greek", 1), share("plain", "plain", 1)]
  var vanilla = Loans { recent: [share("greek", "greek", 1), share("plain", "greek", 1)] }
  for still_out in reverse 0..3 {
    vanilla.take_back(Restock {
      units: 1,
      still_out,
      in_place_of: "greek",
      picked_for,
      was_missed: false,
    })

    expect vanilla.recent.map(loan => loan.root[..]) == ["greek", "plain"][..still_out]
  }
}

import ./helpers { DrawnChanges, at, paper_night, plain_prices, with_changes, with_drawn_changes }

fn listed(changes: [PriceChange]) -> List<(Int, Int)> {
  changes.map(change => (Int(change.time), Int(change.price)))
}

test "a new change goes after the last, or as late as there's room for" {
  expect listed(with_one_added(paper_night)) == [(at(23), 250)]
  crowded =
    with_changes(paper_night, [(at(5), 350), (at(12, minute: 30), 10), (at(12, minute: 45), 20)])
  expect listed(with_one_added(crowded))[..2] == [(at(5), 350), (at(12, minute: 15), 350)]
}

test "adding changes alters no minute's price" (scenario: Scenario, changes: DrawnChanges) {
  var added = with_drawn_changes(scenario, changes)
  before = plain_prices(added)
  while added.price_changes.size < 4 {
    added.price_changes = with_one_added(added)
    expect plain_prices(added) == before
  }
}

test "a change that's moved takes its price along, but not to another's time" {
  changes = with_changes(paper_night, [(at(21), 100), (at(5), 350), (at(9), 120)]).price_changes
  expect with_one_moved(changes, 2, at(19)).map(moved => listed(moved))
    == [(at(19), 120), (at(21), 100), (at(5), 350)]
  expect with_one_moved(changes, 1, at(5)) == changes
  expect with_one_moved(changes, 1, at(21)) is none
}

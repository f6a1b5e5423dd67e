import ./helpers { DrawnChanges, at, celsius, paper_night, with_changes, with_drawn_changes }
import ./plan { Plan }
import ./run { Run }

test "only a change of price inside the night begins a period" {
  changes = [(at(22), 100), (at(1), 100), (at(5), 350), (at(9, minute: 30), 10)]
  expect periods_of(Night(with_changes(paper_night, changes)))
    == [Period { from: 0, to: 420, price: 100 }, Period { from: 420, to: 690, price: 350 }]
  expect periods_of(Night(paper_night)) == [Period { from: 0, to: 690, price: 250 }]
}

test "the periods' electricity adds up to the plan's, and at their prices to its cost" (
  changes: DrawnChanges,
  start: u8,
) {
  night = Night(with_drawn_changes(paper_night, changes))
  (periods, run) =
    (periods_of(night), Run(night, Plan { setting: celsius(18), start: Int(start) * 2 }))
  expect periods.sum(period => period.electricity_of(run)) == run.electricity
  expect periods.sum(period => period.electricity_of(run) * period.price) == run.cost()
}

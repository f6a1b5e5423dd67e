import ./comparison { Comparison, compare }
import ./night { Night }
import ./plan { Plan }
import ./run { Run, steady_run }
import ./scenario { PriceChange, Scenario }

// A night that can be worked out on paper. It's 0 °C throughout, from 22:00 to wake-up at 06:30.
// The house loses 250 W/°C and stores 6 kWh/°C, so its time constant is 24 hours. The pump gives
// 10 kW at a COP of 2.5, and the backup 10 kW more. Holding 20 °C takes 5 kW of heat.
pub const paper_night = Scenario {
  heat_loss: 2500,
  heat_storage: 6000,
  outdoor_at_bedtime: 0,
  outdoor_at_wake_up: 0,
  outdoor_later: 0,
  mild_output: 10_000,
  mild_cop: 25_000,
  cold_output: 10_000,
  cold_cop: 25_000,
  backup_output: 10_000,
  backup_gap: 90,
  recovery: :rush,
  comfort: 1800,
  bedtime: 600,
  wake_up: 1110,
  price: 250,
}

pub const patient_night = Scenario { ..paper_night, recovery: :pump_first }

// Its heaters give 2 kW of the 5 that it needs.
pub const weak_night = Scenario {
  ..paper_night,
  mild_output: 2000,
  cold_output: 2000,
  backup_output: 0,
}

pub fn celsius(degrees: Int, tenths: Int = 0) -> Int { degrees * 90 + tenths * 9 }

// A time on the 24-hour clock, in minutes since the noon before the night.
pub fn at(hour: Int, minute: Int = 0) -> Int {
  (if hour > 12 { hour - 12 } else { hour + 12 }) * 60 + minute
}

// Each change is a time and a price.
pub fn with_changes(scenario: Scenario, changes: [(Int, Int)]) -> Scenario {
  Scenario {
    ..scenario,
    price_changes: changes.map(((time, price)) => PriceChange { time, price }),
  }
}

// Few generated lists would be in time order, so these are put in order by `with_drawn_changes`.
pub type DrawnChanges = List<PriceChange> where it.size <= 4

pub fn with_drawn_changes(scenario: Scenario, drawn: DrawnChanges) -> Scenario {
  prices = Map.of(drawn, change => (Int(change.time), Int(change.price)))
  with_changes(scenario, prices.map((time, price) => (time, price)).sorted())
}

// Each minute's price, found by walking the clock from noon and taking up each change on the way.
pub fn plain_prices(scenario: Scenario) -> List<Int> {
  var price: Int = scenario.price, prices = List<Int>()
  for time in 0..scenario.wake_up + 180 {
    for change in scenario.price_changes {
      if change.time == time { price = change.price }
    }

    if time >= scenario.bedtime { prices.push(price) }
  }

  prices
}

// A cost to the nearest cent, which is 36,000,000 joules times tenths of a cent for each kWh.
pub fn plain_cents(cost: Int) -> Int { (cost + 18_000_000) / 36_000_000 }

pub fn against_steady(scenario: Scenario, plan: Plan) -> Comparison? {
  night = Night(scenario)
  compare(steady_run(night), Run(night, plan))
}

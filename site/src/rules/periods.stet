// Cuts a night into periods that each have one price.
import ./night { Night }
import ./run { Run }
import ./scenario { Price }

// It begins with the minute `from`, and ends just before the minute `to`.
pub data Period { key from: Int, to: Int, price: Price }

// A change that leaves the price as it was doesn't begin a period.
pub fn periods_of(night: Night) -> List<Period> {
  claim cover(result, night.prices)

  var periods: List<Period> = [Period { from: 0, to: 1, price: night.prices[0] }]
  for minute in 1..night.prices.size {
    // The periods so far cover just the minutes so far.
    invariant cover(periods, night.prices[..minute])

    price = night.prices[minute]
    if price == periods[periods.size - 1].price {
      periods[periods.size - 1].to = minute + 1
    } else {
      periods.push(Period { from: minute, to: minute + 1, price })
    }
  }

  periods
}

// Each minute is in just one period, which has its price, and the next period's price is different.
spec fn cover(periods: [Period], prices: [Price]) -> Bool {
  periods.size > 0
    and periods[0].from == 0
    and periods[periods.size - 1].to == prices.size
    and (every next in 1..periods.size {
      periods[next].from == periods[next - 1].to and periods[next].price != periods[next - 1].price
    })
    and (every period in periods {
      0 <= period.from < period.to <= prices.size
        and every minute in period.from..period.to { prices[minute] == period.price }
    })
}

pub fn Period.electricity_of(self, run: Run) -> Int {
  run.minutes[@from..@to].sum(minute => minute.electricity())
}

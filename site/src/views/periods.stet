// The periods of a night whose price varies, as the charts show them.
import ../rules/periods { Period }
import ../state
import ../units { price_text }
import ./plot { Caption, Key }
import ./time_axis { across }

pub fn times_of(period: Period) -> Text { "{state.clock(period.from)}–{state.clock(period.to)}" }

// A period is brighter the more of the others it's dearer than, so that close prices still differ.
fn shade(period: Period) -> Text {
  cheaper = state.periods.count(other => other.price < period.price)
  dearer = state.periods.count(other => other.price > period.price)
  "{4 * cheaper / max(cheaper + dearer, 1)}"
}

// This has every period, even one that's too short for its price to fit on the strip.
pub view PriceLegend() {
  <Caption title="Price for each kWh">
    for period in state.periods {
      <Key class="period price-{shade(period)}">
        "{times_of(period)} {price_text(period.price)}"
      </Key>
    }
  </Caption>
}

pub view PriceStrip() {
  <div class="prices" aria-hidden="true">
    for period in state.periods {
      <div
        class="keeps-color price-{shade(period)}"
        style.left="{across(period.from)}%"
        style.width="{across(period.to - period.from)}%"
      >
        <span>{price_text(period.price)}</span>
      </div>
    }
  </div>
}

// This goes in a Drawing that has one unit across for each minute.
pub view PriceLines() {
  for period in state.periods[1..] {
    <line class="price-line" x1={period.from} x2={period.from} y1="0" y2="100"/>
  }
}

// Why the cold matters: the house needs more heat just as the pump has less to give.
import ../axis { Axis, axis_over }
import ../rules/balance { balance_point, heat_needed }
import ../rules/conditions { conditions_in, outdoor_range }
import ../rules/scenario { Outdoor, coldest_outdoor, cop_of_one, mildest_outdoor }
import ../series { highest }
import ../state
import ../units { number }
import ./plot { Caption, Drawing, Key, Plot }

// The curves have a point for every tenth of a degree Celsius.
const ticks_apart = 9
const width = (mildest_outdoor - coldest_outdoor) / ticks_apart

live coldest = outdoor_range(state.scenario).0
live mildest = outdoor_range(state.scenario).1
live heat_scale = state.units.scale(:pump_heat)

fn x_of(outdoor: Int) -> F64 { F64(outdoor - coldest_outdoor) / F64(ticks_apart) }

fn curve(watts_in: fn(Outdoor) -> Int) -> List<F64> {
  List.filled_by(
    width + 1,
    x => @heat_scale.shown(F64(watts_in(coldest_outdoor + x * ticks_apart))),
  )
}

pub view Balance() {
  <section class="panel" id="balance">
    <hgroup>
      <h2>"The pump against the cold"</h2>
      <p>"Only what the pump has to spare can warm the house back up."</p>
    </hgroup>
    <div class="chart">
      <Curves/>
      <Degrees/>
    </div>
    <p class="finding">{spare_heat()} " " {limit()}</p>
  </section>
}

view Curves() {
  live needed = curve(outdoor => heat_needed(state.scenario, outdoor))
  live given = curve(outdoor => conditions_in(state.scenario, outdoor).pump_output)
  live axis = axis_over(0.0, max(highest(@needed), highest(@given)), 4, 0.1)

  <Caption title="Heat, in {@heat_scale.unit}">
    <Key class="line mode-pump">"Pump gives"</Key>
    <Key class="line indoor">"House needs"</Key>
    <Key class="tonight">"Tonight"</Key>
  </Caption>
  <Plot id="curves" axis={@axis}>
    view tick(heat) { "{number(heat)}" }
    <Drawing width={width} label="Heat needed and heat available, by the outdoor temperature">
      <Tonight/>
      <path class="line indoor" d={@axis.line(@needed)}/>
      <path class="line mode-pump" d={@axis.line(@given)}/>
    </Drawing>
  </Plot>
}

// The mark keeps some width, so that it can be seen when the weather doesn't change.
view Tonight() {
  (from, to) = (x_of(@coldest), x_of(@mildest))
  span = max(to - from, 4.0)

  <rect class="tonight" x={(from + to - span) / 2.0} width={span} height="100"/>
}

view Degrees() {
  scale = state.units.scale(:temperature)
  step = if state.units == :us { 20.0 } else { 10.0 }
  axis = Axis { low: scale.rounded(coldest_outdoor), high: scale.rounded(mildest_outdoor), step }

  <div class="degrees" aria-hidden="true">
    for index, degrees in axis.ticks() key index {
      if degrees <= axis.high {
        <span style.left="{axis.from_start(degrees)}%">"{number(degrees)}°"</span>
      }
    }
  </div>
}

fn spare_heat() -> Text {
  now = conditions_in(state.scenario, @coldest)
  weather = "At tonight's low of {state.units.temperature(@coldest)}"
  if now.pump_output == 0 { return "{weather} the pump gives nothing." }

  spare = now.pump_output - heat_needed(state.scenario, @coldest)
  amount = state.units.text(:pump_heat, spare.abs())
  margin = if spare >= 0 { "has {amount} to spare" } else { "falls {amount} short" }
  cop = (F64(now.cop) / F64(cop_of_one)).to_fixed(1)
  "{weather} the pump {margin}, and its COP is {cop} to the backup's 1."
}

fn limit() -> Text {
  point =
    balance_point(state.scenario) else return "It can hold the house alone in any of this weather."
  if point == mildest_outdoor { return "It can't hold the house alone even in mild weather." }
  "It can hold the house alone down to {state.units.temperature(point)} outdoors."
}

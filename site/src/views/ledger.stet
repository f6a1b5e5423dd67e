// Where the money went: the running difference from holding steady, and its three parts.
import ../axis { axis_over }
import ../rules/comparison { Comparison }
import ../series { highest, kilowatt_hours, lowest }
import ../state
import ../units { money, signed_money }
import ./plot { Drawing, Plot }

pub view Ledger() {
  <section class="panel" id="ledger">
    <hgroup>
      <h2>"Where the money goes"</h2>
      <p>
        "Your plan's running cost, less that of holding steady. A dip isn't a saving until the "
        "house is warm again, so only the end counts."
      </p>
    </hgroup>
    if state.outcome.comparison is some(pair) {
      <Meter pair={pair}/>
      <Parts pair={pair}/>
    } else {
      <p class="empty">
        "The house doesn't end as warm as it began, so the bills aren't compared."
      </p>
    }
  </section>
}

view Meter(pair: Comparison) {
  live dollars = series.running_extra_cost(pair)
  live axis = axis_over(lowest(@dollars), highest(@dollars), 4, 0.01)
  live end = pair.trial.minutes.size

  area = @axis.area(@axis.line(@dollars), @end)
  zero = @axis.from_top(0.0)

  <div class="meter">
    <Plot id="meter" axis={@axis}>
      view tick(amount) { "{money_label(amount)}" }
      <Drawing
        width={@end}
        label="The running difference in cost, which ends at {signed_money(pair.extra_cents())}"
      >
        <clipPath id="behind"><rect width={@end} height={zero}/></clipPath>
        <clipPath id="ahead"><rect width={@end} y={zero} height="100"/></clipPath>
        <path class="behind" d={area} clip-path="url(#behind)"/>
        <path class="ahead" d={area} clip-path="url(#ahead)"/>
        <path class="line indoor" d={@axis.line(@dollars)}/>
      </Drawing>
    </Plot>
    <div class="ends"><span>{state.clock(0)}</span><span>{state.clock(@end)}</span></div>
  </div>
}

fn money_label(dollars: F64) -> Text {
  signed_money((dollars * 100.0).round().to_int() else panic("an axis is finite"))
}

view Parts(pair: Comparison) {
  ledger = pair.ledger()
  start = state.clock(pair.trial.plan.start)

  <dl>
    <Line
      label="Holding steady, {kilowatt_hours(pair.steady.electricity).to_fixed(1)} kWh"
      amount={money(pair.steady_cents())}
    />
    <Line class="part" label="Both heaters, up to {start}" amount={signed_money(ledger.overnight)}/>
    <Line class="part" label="Heat pump, from {start}" amount={signed_money(ledger.morning_pump)}/>
    <Line
      class="part"
      label="Backup heater, from {start}"
      amount={signed_money(ledger.morning_backup)}
    />
    <Line
      class="total"
      label="Your plan, {kilowatt_hours(pair.trial.electricity).to_fixed(1)} kWh"
      amount={money(pair.trial_cents())}
    />
  </dl>
}

view Line(label: Str, amount: Str, ...div) {<div ...><dt>{label}</dt><dd>{amount}</dd></div>}

// Where the money went: the running difference from holding steady, and its three parts.
import fields { Fields }
import extra/data_table
import ../axis { axis_over }
import ../rules/comparison { Comparison }
import ../rules/ledger { ledger_of }
import ../series { highest, kilowatt_hours, lowest }
import ../state
import ../units { money, price_text, signed_money, with_unit }
import ./periods { PriceLines, PriceStrip, times_of }
import ./plot { Drawing, Plot }

pub view Ledger() {
  <section class="panel" id="ledger">
    <hgroup>
      <h2>"Where the money goes"</h2>
      <p>
        "Your plan's running cost, less that of holding steady. A dip isn't a saving until the "
        "house is warm again, so only the end counts."
      </p>
    </hgroup>
    if state.outcome.comparison is some(pair) {
      <Meter pair={pair}/>
      <Parts pair={pair}/>
      if state.does_price_vary { <UseByPeriod pair={pair}/> }
    } else {
      <p class="empty">
        "The house doesn't end as warm as it began, so the bills aren't compared."
      </p>
    }
  </section>
}

view Meter(pair: Comparison) {
  live dollars = series.running_extra_cost(pair)
  live axis = axis_over(lowest(@dollars), highest(@dollars), 4, 0.01)
  live end = pair.trial.minutes.size

  area = @axis.area(@axis.line(@dollars), @end)
  zero = @axis.from_top(0.0)

  <div class="meter">
    <Plot id="meter" axis={@axis}>
      view tick(amount) { "{money_label(amount)}" }
      <Drawing
        width={@end}
        label="The running difference in cost, which ends at {signed_money(pair.extra_cents())}"
      >
        <clipPath id="behind"><rect width={@end} height={zero}/></clipPath>
        <clipPath id="ahead"><rect width={@end} y={zero} height="100"/></clipPath>
        <path class="behind" d={area} clip-path="url(#behind)"/>
        <path class="ahead" d={area} clip-path="url(#ahead)"/>
        <PriceLines/>
        <path class="line indoor" d={@axis.line(@dollars)}/>
      </Drawing>
    </Plot>
    if state.does_price_vary { <div class="strip"><PriceStrip/></div> }
    <div class="ends"><span>{state.clock(0)}</span><span>{state.clock(@end)}</span></div>
  </div>
}

fn money_label(dollars: F64) -> Text {
  signed_money((dollars * 100.0).round().to_int() else panic("an axis is finite"))
}

view Parts(pair: Comparison) {
  ledger = ledger_of(pair)
  start = state.clock(pair.trial.plan.start)

  <dl>
    <Line
      label="Holding steady, {energy(pair.steady.electricity)}"
      amount={money(pair.steady_cents())}
    />
    <Line class="part" label="Both heaters, up to {start}" amount={signed_money(ledger.overnight)}/>
    <Line class="part" label="Heat pump, from {start}" amount={signed_money(ledger.morning_pump)}/>
    <Line
      class="part"
      label="Backup heater, from {start}"
      amount={signed_money(ledger.morning_backup)}
    />
    <Line
      class="total"
      label="Your plan, {energy(pair.trial.electricity)}"
      amount={money(pair.trial_cents())}
    />
  </dl>
}

view Line(label: Str, amount: Str, ...div) {<div ...><dt>{label}</dt><dd>{amount}</dd></div>}

data Use { times: Text, price: Text, plan: Text, steady: Text }
Use is Fields

const columns = [
  data_table.column("times", "Period", sortable: false, cell_class: "times"),
  data_table.column("price", "Price", sortable: false, numeric: true),
  data_table.column("plan", "Your plan", sortable: false, numeric: true),
  data_table.column("steady", "Steady", sortable: false, numeric: true),
]

view UseByPeriod(pair: Comparison) {
  live rows = state.periods.map(period => Use {
    times: times_of(period),
    price: price_text(period.price),
    plan: energy(period.electricity_of(pair.trial)),
    steady: energy(period.electricity_of(pair.steady)),
  })

  live table = data_table.table(@rows, row => row.times, columns)

  <data_table.Table table={@table} label="Electricity used in each period" cards={false}/>
}

fn energy(joules: Int) -> Text { with_unit(kilowatt_hours(joules).to_fixed(1), "kWh") }

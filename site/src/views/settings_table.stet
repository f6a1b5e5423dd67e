// Every night setting side by side, each with its latest start.
import fields { Fields }
import extra/data_table
import ../axis { Axis }
import ../rules/comparison { Comparison }
import ../rules/scenario { Temperature }
import ../state
import ../units { duration, money, signed_money }

// The table sorts by these numbers, and `Cell` puts them in words.
data Row { setting: Temperature, start: Int, coolest: Int, backup: Int, bill: Int, extra: Int }
Row is Fields

const columns = [
  data_table.column("setting", "Setting", cell_class: "setting"),
  data_table.column("start", "Start"),
  data_table.column("coolest", "Coolest"),
  data_table.column("backup", "Backup runs"),
  data_table.column("bill", "Bill"),
  data_table.column("extra", "Against steady"),
]

fn row_for(pair: Comparison) -> Row {
  run = pair.trial
  Row {
    setting: run.plan.setting,
    start: run.plan.start,
    coolest: run.coolest(),
    backup: run.minutes.count(minute => minute.backup_heat > 0),
    bill: pair.trial_cents(),
    extra: pair.extra_cents(),
  }
}

live rows = state.advice.rows.map(row => row_for(row.latest))

// The bars share one scale, which always has zero on it.
live bar_axis = Axis {
  low: F64(min(@rows.map(row => row.extra).min() else 0, 0)),
  high: F64(max(@rows.map(row => row.extra).max() else 0, 1)),
  step: 1.0,
}

pub view SettingsTable() {
  // There are at most 21 settings, so they fit on the table's first page.
  live table = data_table.table(@rows, row => "{row.setting}", columns)

  <section class="panel" id="settings">
    <hgroup>
      <h2>"Every night setting"</h2>
      <p>
        "Each starts warming up as late as it can and still be warm in time. Choose one to plot it."
      </p>
    </hgroup>
    if @rows.is_empty() {
      <p class="empty">"There's nothing to compare until the heaters can keep the house warm."</p>
    } else {
      <data_table.Table table={@table} label="Night settings" cards={false}>
        view cell(row, field) { <Cell row={row} field={field}/> }
      </data_table.Table>
    }
  </section>
}

view Cell(row: Row, field: Str) {
  match field {
    "setting" => <SettingButton row={row}/>
    "start" => if row.setting == state.scenario.comfort {
      "steady"
    } else {
      {state.clock(row.start)}
    }
    "coolest" => "{state.units.temperature(row.coolest)}"
    "backup" => if row.backup == 0 { "no" } else { {duration(row.backup)} }
    "bill" => "{money(row.bill)}"
    else => <Bar cents={row.extra}/>
  }
}

view SettingButton(row: Row) {
  is_shown = state.plan.setting == row.setting and state.plan.start == row.start

  <button
    class="link row-link"
    aria-current={is_shown}
    on.click={state.show_latest_plan(row.setting)}
  >
    {state.units.temperature(row.setting)}
  </button>
  if state.advice.cheapest?.plan().setting == row.setting {
    " "
    <span class="badge success">"Cheapest"</span>
  }
}

view Bar(cents: Int) {
  (zero, tip) = (@bar_axis.from_start(0.0), @bar_axis.from_start(F64(cents)))

  <div class="difference" class.saving={cents < 0} class.loss={cents > 0}>
    <div class="track">
      <div class="zero" style.left="{zero}%"></div>
      <div class="bar" style.left="{min(zero, tip)}%" style.width="{(tip - zero).abs()}%"></div>
    </div>
    <span>{signed_money(cents)}</span>
  </div>
}

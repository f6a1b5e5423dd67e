// Every night setting side by side, each with its latest start and its cheapest.
import fields { Fields }
import extra/data_table
import ../axis { Axis }
import ../rules/advice { Row }
import ../rules/plan { Plan }
import ../rules/scenario { Temperature }
import ../state
import ../units { duration, money, signed_money }

// What the table shows of a Row. It sorts by these numbers, and `Cell` puts them in words.
data RowFigures {
  setting: Temperature,
  start: Int,
  coolest: Int,
  backup: Int,
  bill: Int,
  extra: Int,
  // This is none if the setting turns down, and no start saves a cent.
  cheapest_start: Int?,
  cheapest_bill: Int,
}

RowFigures is Fields

const columns = [
  data_table.column("setting", "Setting", cell_class: "setting"),
  data_table.column("start", "Latest start"),
  data_table.column("coolest", "Coolest"),
  data_table.column("backup", "Backup runs"),
  data_table.column("bill", "Bill"),
  data_table.column("extra", "Against steady"),
  data_table.column("cheapest_start", "Cheapest start", cell_class: "cheapest"),
]

fn figures_of(found: Row) -> RowFigures {
  (pair, run) = (found.latest, found.latest.trial)
  has_cheapest = found.saves_a_cent() or run.plan == pair.steady.plan
  RowFigures {
    setting: run.plan.setting,
    start: run.plan.start,
    coolest: run.coolest(),
    backup: run.minutes.count(minute => minute.backup_heat > 0),
    bill: pair.trial_cents(),
    extra: pair.extra_cents(),
    cheapest_start: if has_cheapest { found.cheapest.trial.plan.start } else { none },
    cheapest_bill: found.cheapest.trial_cents(),
  }
}

live rows = state.advice.rows.map(row => figures_of(row))

// The bars share one scale, which always has zero on it.
live bar_axis = Axis {
  low: F64(min(@rows.map(row => row.extra).min() else 0, 0)),
  high: F64(max(@rows.map(row => row.extra).max() else 0, 1)),
  step: 1.0,
}

pub view SettingsTable() {
  // There are at most 21 settings, so they fit on the table's first page.
  live table = data_table.table(@rows, row => "{row.setting}", columns)

  <section class="panel" id="settings">
    <hgroup>
      <h2>"Every night setting"</h2>
      <p>
        "The figures and the bar are for the latest start that's warm in time. Choose a setting to "
        "plot that, or its cheapest start to plot that instead."
        if state.spacing == :quarter_hour { " Only starts on a quarter hour are counted." }
      </p>
    </hgroup>
    if @rows.is_empty() {
      <p class="empty">"There's nothing to compare until the heaters can keep the house warm."</p>
    } else {
      <data_table.Table table={@table} label="Night settings" cards={false}>
        view cell(row, field) { <Cell row={row} field={field}/> }
      </data_table.Table>
    }
  </section>
}

view Cell(row: RowFigures, field: Str) {
  match field {
    "setting" => <SettingButton row={row}/>
    "start" => {
      {start_text(row.setting, row.start)}
      <span class="narrow-bill">" {money(row.bill)}"</span>
    }
    "coolest" => "{state.units.temperature(row.coolest)}"
    "backup" => if row.backup == 0 { "no" } else { {duration(row.backup)} }
    "bill" => "{money(row.bill)}"
    "extra" => <Bar cents={row.extra}/>
    else => if row.cheapest_start is some(start) {
      <CheapestButton plan={Plan { setting: row.setting, start }} bill={row.cheapest_bill}/>
    } else {
      <span class="muted no-saving">"No start saves a cent"</span>
    }
  }
}

fn start_text(setting: Temperature, start: Int) -> Text {
  if setting == state.scenario.comfort { "steady" } else { state.clock(start) }
}

view SettingButton(row: RowFigures) {
  is_shown = state.plan.setting == row.setting and state.plan.start == row.start

  <button
    class="link row-link"
    aria-current={is_shown}
    on.click={state.show_latest_plan(row.setting)}
  >
    {state.units.temperature(row.setting)}
  </button>
}

// The badge is inside the button, so that pressing it plots the plan that it marks.
view CheapestButton(plan: Plan, bill: Int) {
  <button
    class="plain cheapest-plan"
    aria-current={state.plan == plan}
    on.click={state.show_cheapest_plan(plan.setting)}
  >
    <span class="sr-only">"{state.units.temperature(plan.setting)}, "</span>
    <span class="time">{start_text(plan.setting, plan.start)}</span>
    " "
    <span>{money(bill)}</span>
    if state.advice.cheapest?.plan() == plan {
      " "
      <span class="badge success">"Cheapest"</span>
    }
  </button>
}

view Bar(cents: Int) {
  (zero, tip) = (@bar_axis.from_start(0.0), @bar_axis.from_start(F64(cents)))

  <div class="difference" class.saving={cents < 0} class.loss={cents > 0}>
    <div class="track">
      <div class="zero" style.left="{zero}%"></div>
      <div
        class="bar keeps-color"
        style.left="{min(zero, tip)}%"
        style.width="{(tip - zero).abs()}%"
      ></div>
    </div>
    <span>{signed_money(cents)}</span>
  </div>
}

// The night from bedtime on: the temperature, the power and the heating mode, on one time axis.
import ../axis { axis_over }
import ../cursor
import ../names { mode_name }
import ../rules/conditions { outdoor_at }
import ../rules/spells { Spell, backup_spells, spells_in }
import ../rules/thermostat { Mode }
import ../series { highest, lowest }
import ../state
import ../units { duration, number, with_unit }
import ./periods { PriceLegend, PriceLines, PriceStrip }
import ./plot { Caption, Drawing, Key, Plot }
import ./slider { WholeSlider }
import ./time_axis { across }

live wake = state.scenario.wake_minute()
live trial = state.outcome.trial
live backup = backup_spells(@trial)

pub view NightChart() {
  <div class="chart">
    <div class="plots" on.pointermove={cursor.hover_at(event.x / event.width)}>
      <Temperature/>
      <Power/>
      <Hours/>
      if state.does_price_vary {
        <PriceLegend/>
        <PriceStrip/>
      }
    </div>
    <Modes/>
  </div>
}

view Temperature() {
  live indoor = series.temperatures(@trial, state.scenario, state.units)
  live steady = series.temperatures(state.outcome.steady, state.scenario, state.units)
  live settings = series.thermostat_settings(state.night, state.plan, state.units)
  live axis = axis_over(min(lowest(@indoor), lowest(@settings)), highest(@steady), 5, 0.5)

  <Caption title="Indoor temperature">
    <Key class="line indoor">"Your plan"</Key>
    <Key class="dashed thermostat">"Its setting"</Key>
    <Key class="dashed steady">"Holding steady"</Key>
  </Caption>
  <Plot id="temperature" axis={@axis}>
    view tick(degrees) { "{number(degrees)}°" }
    <Drawing
      width={time_axis.end}
      label="Indoor temperature, which is at its lowest at {number(lowest(@indoor).round_to(1))} degrees"
    >
      <Backdrop/>
      <path class="dashed thermostat" d={@axis.steps(@settings)}/>
      <path class="dashed steady" d={@axis.line(@steady)}/>
      <path class="line indoor" d={@axis.line(@indoor)}/>
      <CursorLine/>
    </Drawing>
    // The label keeps out of the way of a house that's still cold.
    <span
      class="flag wake"
      class.raised={@axis.from_top(@indoor[@wake]) > 50.0}
      style.left="{across(@wake)}%"
    >
      "Wake-up " <b>{state.clock(@wake)}</b>
    </span>
  </Plot>
}

view Power() {
  live total = series.total_power(@trial)
  live steady = series.total_power(state.outcome.steady)
  live axis = axis_over(0.0, max(highest(@total), highest(@steady)), 4, 0.1)

  <Caption title="Electric power">
    <Key class="mode-pump">"Heat pump"</Key>
    <Key class="mode-backup">"Backup heater"</Key>
    <Key class="dashed steady">"Holding steady"</Key>
  </Caption>
  <Plot id="power" axis={@axis}>
    view tick(kilowatts) { {with_unit(number(kilowatts), "kW")} }
    <Drawing
      width={time_axis.end}
      label="Electric power, which peaks at {with_unit(highest(@total).to_fixed(1), "kW")}"
    >
      <Backdrop/>
      // The pump is drawn over the total, so what's left showing is the backup.
      if not @backup.is_empty() {
        <path class="area mode-backup" d={@axis.area(@axis.steps(@total), time_axis.end)}/>
      }
      <path
        class="area mode-pump"
        d={@axis.area(@axis.steps(series.pump_power(@trial)), time_axis.end)}
      />
      <path class="dashed steady" d={@axis.steps(@steady)}/>
      <CursorLine/>
    </Drawing>
    if @backup.first() is some(first) { <BackupFlag spell={first}/> }
  </Plot>
}

view BackupFlag(spell: Spell) {
  <span
    class="flag joins"
    class.leftward={across(spell.from) > 45.0}
    style.left="{across(spell.from)}%"
  >
    "Backup joins at " <b>{state.clock(spell.from)}</b>
  </span>
}

// What's behind each plot: the daylight after wake-up, a glow wherever the backup runs, and a line
// wherever the price changes.
view Backdrop() {
  <rect class="morning" x={@wake} width={time_axis.end - @wake} height="100"/>
  for spell in @backup {
    <rect class="backup-on" x={spell.from} width={spell.to - spell.from} height="100"/>
  }
  <PriceLines/>
  <line class="wake-line" x1={@wake} x2={@wake} y1="0" y2="100"/>
}

view CursorLine() {
  <line class="cursor" x1={cursor.minute} x2={cursor.minute} y1="0" y2="100"/>
}

view Hours() {
  live bedtime = state.scenario.bedtime
  live scale = state.units.scale(:temperature)

  <div class="hours">
    <span class="row-name">"Outside"</span>
    for hour in @bedtime.ceil_div(60)..=(@bedtime + time_axis.end) / 60 {
      if time_axis.end > 14 * 60 and hour % 2 != 0 { continue }
      minute = hour * 60 - @bedtime
      outdoor = @scale.shown(F64(outdoor_at(state.scenario, minute)))
      <div class="hour" class.minor={hour % 3 != 0} style.left="{across(minute)}%">
        <b>{state.units.hour(hour)}</b>
        <span>"{number(outdoor.round())}°"</span>
      </div>
    }
  </div>
}

view Modes() {
  <Caption title="Heating mode">
    for mode in Mode.all {
      minutes = @trial.minutes_in(mode)
      if minutes > 0 {
        <Key class="mode-total mode-{mode.name}">"{mode_name(mode)}, {duration(minutes)}"</Key>
      }
    }
  </Caption>
  <div class="scrubber">
    <ModeStrip/>
    <div class="thumb keeps-color" style.left="{across(cursor.minute)}%"></div>
    <WholeSlider
      class="slider"
      aria-label="Time of night"
      aria-valuetext={state.clock(cursor.minute)}
      min="0"
      max={time_axis.end - 1}
      position={cursor.minute}
      on.slide={cursor.move_to(value)}
    />
  </div>
}

view ModeStrip() {
  <div class="modes" aria-hidden="true">
    for mode in Mode.all {
      for spell in spells_in(@trial, mode) {
        <div
          class="keeps-color mode-{mode.name}"
          style.left="{across(spell.from)}%"
          style.width="{across(spell.to - spell.from)}%"
        ></div>
      }
    }
  </div>
}

// What's happening in the house at the cursor's minute.
import icons { Icon }
import ../cursor
import ../names { mode_name }
import ../series { kilowatts }
import ../state
import ../units { number, price_text, with_unit }
import ./house_picture { HousePicture }

pub view Snapshot() {
  minute = state.outcome.trial.minutes[cursor.minute]
  conditions = state.night.conditions[cursor.minute]
  indoor = state.scenario.temperature_of(state.outcome.trial.room_at(cursor.minute).warmth)
  wake = state.scenario.wake_minute()

  <div class="snapshot">
    <HousePicture
      minute={minute}
      progress={F64(cursor.minute) / F64(wake)}
      daylight={(F64(cursor.minute - wake + 30) / 120.0).clamp(0.0, 1.0)}
      warmth={1.0 - F64(state.scenario.comfort - indoor) / F64(state.scenario.deepest_setback)}
    />
    <div class="figures">
      <h3>
        {state.clock(cursor.minute)} " "
        <span class="swatch mode-{minute.mode.name}">{mode_name(minute.mode)}</span>
      </h3>
      <dl>
        <Figure label="Indoors">{state.units.temperature(indoor)}</Figure>
        <Figure label="Outdoors">{state.units.temperature(conditions.outdoor)}</Figure>
        <Figure label="Heat leaking out">{heat(minute.leak)}</Figure>
        <Figure label="Heat from the pump">{heat(minute.pump_heat)}</Figure>
        <Figure label="Heat from the backup">{heat(minute.backup_heat)}</Figure>
        <Figure label="Electric power">
          {with_unit(number(kilowatts(minute.electricity()).round_to(1)), "kW")}
        </Figure>
        if state.does_price_vary {
          <Figure label="Price for each kWh">
            {price_text(state.night.prices[cursor.minute])}
          </Figure>
        }
      </dl>
    </div>
    <PlayButton/>
  </div>
}

fn heat(joules_in_a_minute: Int) -> Text { state.units.text(:pump_heat, joules_in_a_minute / 60) }

view Figure(label: Str, children: view()) {
  <div><dt>{label}</dt><dd>children()</dd></div>
}

view PlayButton() {
  <button on.click={if cursor.play.running { cursor.play.stop() } else { cursor.play() }}>
    if cursor.play.running {
      <Icon name={icons.pause}/> "Pause"
    } else {
      <Icon name={icons.play}/> "Play the night"
    }
  </button>
}

// The form that describes the house, the weather and the heating.
import icons { Drawing, Icon }
import ../names { recovery_name }
import ../rules/scenario { Recovery, cold_rating_point, mild_rating_point }
import ../rules/scenario { first_bedtime, first_wake_up, last_bedtime, last_wake_up }
import ../state
import ../units { with_unit }
import ./number_field { NumberField }
import ./plan { PinnedVerdict }
import ./price_changes { PriceChanges }
import ./time_list { TimeList }

pub view Inputs() {
  <aside id="inputs" aria-label="The house and the night">
    <PinnedVerdict/>
    <House/>
    <Group title="Outdoors" icon={icons.cloud_moon}>
      <NumberField field={:outdoor_at_bedtime}/>
      <NumberField field={:outdoor_at_wake_up}/>
      <NumberField field={:outdoor_later}/>
    </Group>
    <HeatPump/>
    <BackupHeater/>
    <Schedule/>
  </aside>
}

view Group(title: Str, icon: Drawing, children: view()) {
  <fieldset>
    <legend><Icon name={icon}/>{title}</legend>
    children()
  </fieldset>
}

view House() {
  live hours = F64(state.scenario.heat_storage) * 10.0 / F64(state.scenario.heat_loss)

  <Group title="House" icon={icons.house}>
    <NumberField field={:heat_loss} hint="For each degree that it's colder outdoors."/>
    <NumberField
      field={:heat_storage}
      hint="That makes its time constant {with_unit(@hours.to_fixed(1), "hours")}."
    />
  </Group>
}

view HeatPump() {
  <Group title="Heat pump" icon={icons.fan}>
    <p class="muted">
      "Its ratings when mild, at {state.units.temperature(mild_rating_point)}, "
      "and when cold, at {state.units.temperature(cold_rating_point)}."
    </p>
    <NumberField field={:mild_output}/>
    <NumberField field={:mild_cop}/>
    <NumberField field={:cold_output}/>
    <NumberField field={:cold_cop} hint="COP is the heat given for each unit of electricity."/>
    <NumberField field={:pump_cutoff}/>
  </Group>
}

view BackupHeater() {
  <Group title="Backup heater" icon={icons.heater}>
    <NumberField field={:backup_output} hint="An electric element, with a COP of 1."/>
    <RecoveryChoice recovery={:rush}>
      "The backup joins when the room is well below its setting."
    </RecoveryChoice>
    <RecoveryChoice recovery={:pump_first}>
      "It joins only when the pump can't keep up with the cold."
    </RecoveryChoice>
    if state.scenario.recovery == :rush {
      <NumberField
        field={:backup_gap}
        hint="Any more than this, and it runs until the room is warm."
      />
    }
  </Group>
}

view RecoveryChoice(recovery: Recovery, children: view()) {
  <div class="choice">
    <label>
      <input
        type="radio"
        name="recovery"
        aria-describedby="about-{recovery.name}"
        checked={state.scenario.recovery == recovery}
        on.change={state.choose_recovery(recovery)}
      />
      {recovery_name(recovery)}
    </label>
    <small id="about-{recovery.name}" class="muted">children()</small>
  </div>
}

view Schedule() {
  <Group title="Schedule and price" icon={icons.alarm_clock}>
    <div class="times">
      <label>
        "Bedtime"
        <TimeList
          first={first_bedtime}
          last={last_bedtime}
          time={state.scenario.bedtime}
          on.choose={state.choose_bedtime(value)}
        />
      </label>
      <label>
        "Wake-up time"
        <TimeList
          first={first_wake_up}
          last={last_wake_up}
          time={state.scenario.wake_up}
          on.choose={state.choose_wake_up(value)}
        />
      </label>
    </div>
    <label>
      <input
        type="checkbox"
        checked={state.spacing == :quarter_hour}
        on.change={state.choose_spacing(if checked { :quarter_hour } else { :minute })}
      />
      "Start on a quarter hour"
    </label>
    <NumberField field={:comfort} hint="The evening ends at this temperature too."/>
    <NumberField field={:deepest_setback}/>
    <NumberField field={:price}/>
    <PriceChanges/>
  </Group>
}

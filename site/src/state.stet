// The page's one var, and what follows from it.
import router
import ./fields { Field }
import ./link
import ./rules/advice { Offer, advise }
import ./rules/idea { better_idea }
import ./rules/night { Night }
import ./rules/outcome { outcome_of }
import ./rules/scenario { Bedtime, Recovery, Scenario, Temperature, WakeUp }
import ./setup { Setup }
import ./units { Units }

pub var setup = setup_in_address() else Setup {}

pub live scenario = @setup.scenario
pub live units = @setup.units
pub live settings = @setup.settings()
pub live night = Night(@scenario)
pub live plan = @setup.plan(@night)
pub live outcome = outcome_of(@night, @plan)
pub live advice = advise(@night, @units.click)

live other_advice = advise(Night(@scenario.with_other_thermostat()), @units.click)
pub live idea = better_idea(@advice, @outcome, @other_advice)

pub fn setup_in_address() -> Setup? { link.read(try router.query("night")) }

// The time of day at a minute of the night.
pub fn clock(minute: Int) -> Text { @units.clock(@scenario.bedtime + minute) }

pub fn replace_setup(replacement: Setup) { @setup = replacement }

pub fn choose_units(chosen: Units) { @setup.units = chosen }

pub fn choose_setting(setting: Temperature) { @setup.setting = setting }

pub fn choose_start(minute: Int) { @setup.start_time = @scenario.bedtime + minute }

pub fn start_as_late_as_possible() { @setup.start_time = none }

pub fn show_latest_plan(setting: Temperature) { @setup = @setup.with_latest_plan(setting) }

pub fn show(offer: Offer) { @setup = @setup.showing(offer) }

// Returns false, and changes nothing, if the number is out of the field's range.
pub fn enter(field: Field, typed: F64) -> Bool {
  store(field, @units.scale(field.measure).stored(typed) else return false)
}

pub fn store(field: Field, stored: Int) -> Bool {
  @setup.scenario = field.set_in(@scenario, stored) else return false
  true
}

pub fn choose_bedtime(time: Bedtime) { @setup.scenario.bedtime = time }

pub fn choose_wake_up(time: WakeUp) { @setup.scenario.wake_up = time }

pub fn choose_recovery(recovery: Recovery) { @setup.scenario.recovery = recovery }

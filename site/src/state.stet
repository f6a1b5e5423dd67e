// The page's one var, and what follows from it.
import router
import ./buttons { with_cheapest_plan, with_latest_plan, with_offer }
import ./fields { Field }
import ./link
import ./rules/advice { Offer, advise }
import ./rules/idea { better_idea }
import ./rules/night { Night }
import ./rules/outcome { outcome_of }
import ./rules/periods { periods_of }
import ./rules/price_changes { with_one_added, with_one_moved }
import ./rules/scenario { Bedtime, ChangeTime, Price, Recovery, Temperature, WakeUp }
import ./rules/spacing { Spacing }
import ./setup { Setup }
import ./sliders { chosen_plan, offered_settings, with_setting }
import ./units { Units }

pub var setup = setup_in_address() else Setup {}

pub live scenario = @setup.scenario()
pub live units = @setup.units
pub live spacing = @setup.spacing
pub live settings = offered_settings(@setup)
pub live night = Night(@scenario)
pub live periods = periods_of(@night)
pub live does_price_vary = @periods.size > 1
pub live plan = chosen_plan(@setup, @night)
pub live outcome = outcome_of(@night, @plan)
pub live advice = advise(@night, @units.click, @spacing)

live other_advice = advise(Night(@scenario.with_other_thermostat()), @units.click, @spacing)
pub live idea = better_idea(@advice, @other_advice)

pub fn setup_in_address() -> Setup? { link.read(try router.query("night")) }

// The time of day at a minute of the night.
pub fn clock(minute: Int) -> Text { @units.clock(@scenario.bedtime + minute) }

pub fn replace_setup(replacement: Setup) { @setup = replacement }

pub fn choose_units(chosen: Units) { @setup.units = chosen }

pub fn choose_setting(setting: Temperature) { @setup = with_setting(@setup, setting) }

pub fn choose_start(minute: Int) { @setup.start_time = @scenario.bedtime + minute }

pub fn start_as_late_as_possible() { @setup.start_time = none }

pub fn show_latest_plan(setting: Temperature) { @setup = with_latest_plan(@setup, setting) }

pub fn show_cheapest_plan(setting: Temperature) {
  row = @advice.rows.first_where(row => row.setting() == setting) else panic("it's in the table")
  @setup = with_cheapest_plan(@setup, row)
}

pub fn show(offer: Offer) { @setup = with_offer(@setup, offer) }

pub fn choose_spacing(chosen: Spacing) { @setup.spacing = chosen }

// The rest are the form's edits. Each reads and writes only `entered`, so none saves a rounding.

pub fn store(field: Field, stored: Int) {
  @setup.entered = field.set_in(@setup.entered, stored) else panic("the form checks the range")
}

pub fn add_price_change() {
  @setup.entered.price_changes = with_one_added(@setup.entered)
}

// Nothing happens if another change has that time.
pub fn move_price_change(index: Int, time: ChangeTime) {
  moved = with_one_moved(@setup.entered.price_changes, index, time) else return
  @setup.entered.price_changes = moved
}

pub fn reprice_change(index: Int, price: Price) {
  @setup.entered.price_changes[index].price = price
}

pub fn remove_price_change(index: Int) { _ = @setup.entered.price_changes.remove(index) }

pub fn choose_bedtime(time: Bedtime) { @setup.entered.bedtime = time }

pub fn choose_wake_up(time: WakeUp) { @setup.entered.wake_up = time }

pub fn choose_recovery(recovery: Recovery) { @setup.entered.recovery = recovery }

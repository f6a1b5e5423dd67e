// Everything that someone enters about a house and a night.
//
// The rules work in whole numbers, so that "the same temperature" means exactly that. Temperatures
// are counted in ticks of 1/90 °C from freezing, which holds a tenth of a degree on either scale.

pub const ticks_per_celsius = 90
pub const ticks_per_fahrenheit = 50

// A COP is the heat that a pump gives for each unit of electricity, counted in ten-thousandths.
pub const cop_of_one = 10_000

// Makers rate a heat pump at 47 °F (8.3 °C) and at 17 °F (-8.3 °C).
pub const mild_rating_point = (47 - 32) * ticks_per_fahrenheit
pub const cold_rating_point = (17 - 32) * ticks_per_fahrenheit

// A night is followed for three hours after wake-up, so that a late plan can pay for catching up.
pub const morning_minutes = 180

pub type Temperature = Int where -40 * ticks_per_celsius <= it <= 40 * ticks_per_celsius

// The heat that a house holds, in joules, counted from freezing. The heaviest holds 14.4 GJ at 40
// °C.
pub type Warmth = Int where -14_400_000_000 <= it <= 14_400_000_000

// Outdoors is always cooler than the wake-up temperature, since the page is only about heating.
pub const mildest_outdoor = 15 * ticks_per_celsius
pub const coldest_outdoor = -40 * ticks_per_celsius

pub type Outdoor = Int where coldest_outdoor <= it <= mildest_outdoor
pub type Comfort = Int where 16 * ticks_per_celsius <= it <= 26 * ticks_per_celsius
pub type Setback = Int where ticks_per_fahrenheit <= it <= 10 * ticks_per_celsius
pub type BackupGap = Int where 0 <= it <= 5 * ticks_per_celsius

// Times are in minutes after the noon before the night, so they don't wrap at midnight.
pub const first_bedtime = 7 * 60
pub const last_bedtime = 13 * 60
pub const first_wake_up = 16 * 60
pub const last_wake_up = 22 * 60
pub const schedule_step = 15

pub type Bedtime = Int where first_bedtime <= it <= last_bedtime and it % schedule_step == 0
pub type WakeUp = Int where first_wake_up <= it <= last_wake_up and it % schedule_step == 0

pub type HeatLoss = Int where 200 <= it <= 20_000       // Tenths of a watt for each °C.
pub type HeatStorage = Int where 1000 <= it <= 100_000  // Watt-hours for each °C.
pub type Output = Int where 0 <= it <= 40_000           // Watts of heat.
pub type Cop = Int where cop_of_one <= it <= 7 * cop_of_one
pub type Price = Int where 10 <= it <= 2000  // Tenths of a cent for each kWh.

// The price can change from the first bedtime until the last quarter hour of the longest night.
pub const first_price_change = first_bedtime
pub const last_price_change = last_wake_up + morning_minutes - schedule_step
pub const most_price_changes = 4

pub type ChangeTime = Int
  where first_price_change <= it <= last_price_change and it % schedule_step == 0

pub data PriceChange { time: ChangeTime, price: Price }

pub type PriceChanges = List<PriceChange>
  where it.size <= most_price_changes and is_in_time_order(it)

// No two changes share a time, either.
pub fn is_in_time_order(changes: [PriceChange]) -> Bool {
  claim result == every later in 0..changes.size {
    every earlier in 0..later { changes[earlier].time < changes[later].time }
  }

  for index in 1..changes.size {
    if changes[index - 1].time >= changes[index].time { return false }
  }

  true
}

// What the thermostat does about the backup heater when the room is well below its setting.
pub type Recovery = rush | pump_first

pub data Scenario {
  heat_loss: HeatLoss = 2500,
  heat_storage: HeatStorage = 6000,
  outdoor_at_bedtime: Outdoor = 5 * ticks_per_celsius,
  outdoor_at_wake_up: Outdoor = 0,
  outdoor_later: Outdoor = 3 * ticks_per_celsius,
  mild_output: Output = 12_000,
  mild_cop: Cop = 38_000,
  cold_output: Output = 8000,
  cold_cop: Cop = 25_000,
  pump_cutoff: Outdoor = -20 * ticks_per_celsius,
  backup_output: Output = 10_000,
  backup_gap: BackupGap = ticks_per_celsius,
  recovery: Recovery = :rush,
  comfort: Comfort = 20 * ticks_per_celsius,
  deepest_setback: Setback = 6 * ticks_per_celsius,
  bedtime: Bedtime = 10 * 60,
  wake_up: WakeUp = 18 * 60 + 30,
  // This holds until the first change.
  price: Price = 250,
  price_changes: PriceChanges = [],
}

// The rules count minutes from bedtime.
pub fn Scenario.wake_minute(self) -> Int {
  // Every claim about being warm in time rests on this being the time that was entered.
  claim @bedtime + result == @wake_up

  @wake_up - @bedtime
}

pub fn Scenario.end_minute(self) -> Int { @wake_minute() + morning_minutes }

// The price that's in force at a time on the clock, whatever the schedule.
pub fn Scenario.price_at(self, time: Int) -> Price {
  spec changes = @price_changes
  claim if every change in changes { time < change.time } { result == @price }

  // A change holds from its own minute until the next change.
  claim every index, change in changes {
    if change.time <= time and (index == changes.size - 1 or time < changes[index + 1].time) {
      result == change.price
    }
  }

  @price_changes.last_where(change => change.time <= time)?.price else @price
}

pub fn Scenario.price_in(self, minute: Int) -> Price {
  require 0 <= minute < @end_minute()

  @price_at(@bedtime + minute)
}

pub fn Scenario.with_other_thermostat(self) -> Scenario {
  claim result.recovery != @recovery and result == Scenario { ..self, recovery: result.recovery }

  Scenario { ..self, recovery: if @recovery == :rush { :pump_first } else { :rush } }
}

pub fn Scenario.joules_per_tick(self) -> Int { @heat_storage * (3600 / ticks_per_celsius) }

pub fn Scenario.warmth_at(self, temperature: Temperature) -> Warmth {
  temperature * @joules_per_tick()
}

pub fn Scenario.comfortable_warmth(self) -> Warmth { @warmth_at(@comfort) }

// This rounds down, so a house that's a joule short of a temperature hasn't reached it.
pub fn Scenario.temperature_of(self, warmth: Warmth) -> Int { warmth.floor_div(@joules_per_tick()) }

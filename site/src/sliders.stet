// The plan that the sliders "Night setting" and "Start warming up" make.
import ./rules/advice { Advice, no_candidate_is_passed_over }
import ./rules/night { Night }
import ./rules/outcome { Outcome }
import ./rules/plan { Plan }
import ./rules/scenario { Temperature }
import ./rules/settings { is_on_offer, night_settings }
import ./rules/steady { is_setback }
import ./rules/warm_up { is_late_from, is_latest_start, latest_start }
import ./setup { Setup }
import ./units { Units }

pub fn offered_settings(setup: Setup) -> List<Temperature> {
  // No click reads the same as the wake-up temperature, since that's been rounded to a tenth.
  spec comfort = setup.scenario().comfort
  claim every setting in result { setting == comfort or setting <= comfort - setup.units.tenth }

  night_settings(setup.scenario(), setup.units.click)
}

fn nearest_setting(setup: Setup) -> Temperature {
  spec scenario = setup.scenario()
  claim is_on_offer(scenario, setup.units.click, result)
  claim if is_on_offer(scenario, setup.units.click, setup.setting) { result == setup.setting }
  claim every other: Temperature {
    if is_on_offer(scenario, setup.units.click, other) {
      (result - setup.setting).abs() <= (other - setup.setting).abs()
    }
  }

  nearest = offered_settings(setup).min_by(offered => (offered - setup.setting).abs())
  nearest else panic("there's always a setting")
}

pub fn chosen_plan(setup: Setup, night: Night) -> Plan {
  require night.scenario == setup.scenario()
  claim never panics
  claim terminates
  claim is_setback(night.scenario, result) and result.setting == nearest_setting(setup)

  spec on_the_clock = night.scenario.bedtime + result.start
  claim if setup.spacing == :quarter_hour { on_the_clock % 15 == 0 }
  claim match setup.start_time {
    some(time) => if night.scenario.bedtime <= time <= night.scenario.wake_up {
      if setup.spacing == :minute { on_the_clock == time } else { (on_the_clock - time).abs() <= 7 }
    }
    none => is_latest_start(night.scenario, setup.spacing, result)
      or is_late_from(night.scenario, setup.spacing, result.setting, 0)
  }

  (bedtime, wake_up) = (night.scenario.bedtime, night.scenario.wake_up)
  setting = nearest_setting(setup)
  start = match setup.start_time {
    some(time) => setup.spacing.nearest(time.clamp(bedtime, wake_up) - bedtime)
    // If no start is early enough, the nearest miss is to start at once.
    none => latest_start(night, setup.spacing, setting) else 0
  }

  Plan { setting, start }
}

// This is the one choice that needs both what was entered and how it's shown. Holding steady is
// kept as the wake-up temperature that was entered, so that it's still holding steady in the other
// scale.
pub fn with_setting(setup: Setup, setting: Temperature) -> Setup {
  claim if setting == setup.scenario().comfort {
    every units: Units {
      switched = Setup { ..result, units }
      nearest_setting(switched) == switched.scenario().comfort
    }
  }

  is_steady = setting == setup.scenario().comfort
  Setup { ..setup, setting: if is_steady { setup.entered.comfort } else { setting } }
}

// The advice chooses among the same settings and starts as the sliders do.
pub spec fn has_the_same_choices(setup: Setup, advice: Advice) -> Bool {
  advice.click == setup.units.click and advice.spacing == setup.spacing
}

// Nobody can find a plan on the sliders that's warm at wake-up, ends level and has a lower bill.
pub proof fn the_sliders_never_beat_the_advice(
  setup: Setup,
  advice: Advice,
  night: Night,
  own: Outcome,
) {
  require advice.scenario == setup.scenario(), has_the_same_choices(setup, advice)
  require night.scenario == setup.scenario(), own.scenario == setup.scenario()
  require own.trial.plan == chosen_plan(setup, night)
  claim if own.is_on_time and own.comparison is some(pair) {
    advice.cheapest is some(best) and best.cents() <= pair.trial_cents()
  }

  if own.is_on_time and own.comparison is some(pair) {
    no_candidate_is_passed_over(advice, own.trial.plan, pair.trial_cents())
  }
}

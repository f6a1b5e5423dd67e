// The night settings that are on offer.
import ./scenario { Scenario, Temperature }

// How far apart a thermostat's clicks are, in ticks.
pub type Click = Int where it > 0

// The settings are the wake-up temperature, and each of the thermostat's clicks from there down to
// the deepest setback.
pub spec fn is_on_offer(scenario: Scenario, click: Click, setting: Int) -> Bool {
  setting == scenario.comfort
    or (setting % click == 0 and 0 < scenario.comfort - setting <= scenario.deepest_setback)
}

pub fn night_settings(scenario: Scenario, click: Click) -> List<Temperature> {
  claim every setting in result { is_on_offer(scenario, click, setting) }
  claim every setting: Temperature {
    if is_on_offer(scenario, click, setting) { result.has(setting) }
  }

  claim result.first() == scenario.comfort and is_warmest_first(result)

  var settings: List<Temperature> = [scenario.comfort]
  var setting = (scenario.comfort - 1) / click * click
  while setting >= scenario.comfort - scenario.deepest_setback {
    invariant setting % click == 0 and setting < scenario.comfort
    invariant every listed in settings { listed > setting and is_on_offer(scenario, click, listed) }

    settings.push(setting)
    setting -= click
  }

  settings
}

pub spec fn is_warmest_first(settings: [Temperature]) -> Bool {
  every later in 0..settings.size {
    every earlier in 0..later { settings[earlier] > settings[later] }
  }
}

// This house loses 250 W for each °C, which is 5 kW at 20 °C when it's freezing outdoors.
const house = Scenario { heat_loss: 2500, backup_output: 10_000, backup_gap: 90, recovery: :rush }
const patient_house = Scenario { ..house, recovery: :pump_first }
const strong_pump = Conditions { outdoor: 0, pump_output: 8000, cop: 25_000 }

fn room_at(ticks: Int) -> Room { Room { warmth: house.warmth_at(ticks) } }

// The mode, and the watts from the pump and from the backup, with the thermostat at 20 °C.
fn watts(scenario: Scenario, now: Conditions, room: Room) -> (Mode, Int, Int) {
  minute = heat_for_a_minute(scenario, now, room, 1800)
  (minute.mode, minute.pump_heat / 60, minute.backup_heat / 60)
}

test "at its setting, the pump replaces what leaks, for a share of that in electricity" {
  minute = heat_for_a_minute(house, strong_pump, room_at(1800), 1800)
  expect (minute.leak, minute.pump_heat) == (5000 * 60, 5000 * 60)
  expect minute.electricity() == 2000 * 60
  expect minute.room_after() == room_at(1800)
}

test "above its setting, the house coasts" {
  expect watts(house, strong_pump, room_at(1900)) == (:off, 0, 0)
}

test "a rushing thermostat calls the backup only when the room is more than the gap short" {
  expect watts(house, strong_pump, room_at(1710)) == (:pump, 8000, 0)
  expect watts(house, strong_pump, room_at(1709)) == (:pump_and_backup, 8000, 10_000)
  expect watts(patient_house, strong_pump, room_at(1400)) == (:pump, 8000, 0)
}

test "the backup stays on until the room is warm, and then leaves" {
  nearly = Room { ..room_at(1780), is_backup_on: true }
  expect watts(house, strong_pump, nearly) == (:pump_and_backup, 8000, 10_000)
  warm = Room { ..room_at(1800), is_backup_on: true }
  expect watts(house, strong_pump, warm) == (:pump, 5000, 0)
}

test "any thermostat calls the backup when the pump can't keep up" {
  scenario = each(house, patient_house)
  weak_pump = Conditions { ..strong_pump, pump_output: 3000 }
  expect watts(scenario, weak_pump, room_at(1800)) == (:pump_and_backup, 3000, 2000)
  stopped_pump = Conditions { ..strong_pump, pump_output: 0 }
  expect watts(scenario, stopped_pump, room_at(1800)) == (:backup, 0, 5000)
}

test "a pump that only just matches the leak holds the room alone, but gets help to warm it" {
  even_pump = Conditions { ..strong_pump, pump_output: 5000 }
  expect watts(patient_house, even_pump, room_at(1800)) == (:pump, 5000, 0)

  // At 18 °C, 4.5 kW leaks out.
  for (output, mode) in [(4500, Mode.pump_and_backup), (4501, :pump)] {
    now = Conditions { ..strong_pump, pump_output: output }
    expect watts(patient_house, now, room_at(1620)).0 == mode
  }
}

test "a stopped pump gets help even while the room is gaining heat from outdoors" {
  thaw = Conditions { outdoor: 1350, pump_output: 0, cop: 25_000 }
  expect watts(patient_house, thaw, room_at(1000)) == (:backup, 0, 10_000)
}

test "in its last minute the backup gives only what the pump leaves" {
  // The room lacks 5 kW for a minute, and a little under 5 kW leaks out.
  nearly = Room { warmth: house.warmth_at(1800) - 5000 * 60, is_backup_on: true }
  expect watts(house, strong_pump, nearly) == (:pump_and_backup, 8000, 1996)
  expect watts(house, strong_pump, Room { ..nearly, is_backup_on: false }) == (:pump, 8000, 0)
}

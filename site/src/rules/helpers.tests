import ./scenario { Scenario }

// A night that can be worked out on paper. It's 0 °C throughout, from 22:00 to wake-up at 06:30.
// The house loses 250 W/°C and stores 6 kWh/°C, so its time constant is 24 hours. The pump gives
// 10 kW at a COP of 2.5, and the backup 10 kW more. Holding 20 °C takes 5 kW of heat.
pub const paper_night = Scenario {
  heat_loss: 2500,
  heat_storage: 6000,
  outdoor_at_bedtime: 0,
  outdoor_at_wake_up: 0,
  outdoor_later: 0,
  mild_output: 10_000,
  mild_cop: 25_000,
  cold_output: 10_000,
  cold_cop: 25_000,
  backup_output: 10_000,
  backup_gap: 90,
  recovery: :rush,
  comfort: 1800,
  bedtime: 600,
  wake_up: 1110,
  price: 250,
}

pub fn celsius(degrees: Int) -> Int { degrees * 90 }

test "every temperature is used just as if what its box shows had been typed" {
  field = each(Field.all.filter(field => field.measure is :temperature | :degrees))
  units = each(Units.all)
  scale = units.scale(field.measure)
  for stored in field.low..=field.high {
    entered = field.set_in(Scenario {}, stored) else panic("it's in range")
    expect field.value_in(Setup { entered, units }.scenario())
      == scale.stored(scale.rounded(stored))
  }
}

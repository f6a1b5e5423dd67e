import ./units { Units }

test "the limits that the form quotes can be typed, and the next number past them can't" {
  (field, units) = (each(Field.all), each(Units.all))
  scale = units.scale(field.measure)
  (least, most) = scale.typed_limits(field.low, field.high)
  last_digit = 0.1.powi(scale.places)
  accepted = [least - last_digit, least, most, most + last_digit].map(typed => {
    field.set_in(Scenario {}, scale.stored(typed) else panic("it's finite")) is not none
  })

  expect accepted == [false, true, true, false]
}

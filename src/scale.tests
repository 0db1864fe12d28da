test "a degree sign and the scale's letter are optional" {
  expect Scale.fahrenheit.parse(each("71", "+71.0", "71°", "71F", "71 f", "71 °F", "71° F")) == 71
  expect Scale.celsius.parse(each("-3.5", "-3.5°C")) == -3.5
}

test "a temperature on the other scale is converted" {
  expect Scale.fahrenheit.parse("22°C") == 71.6
  expect Scale.fahrenheit.parse("-40C") == -40
  expect Scale.celsius.parse("50F") == 10
  expect Scale.celsius.parse("71F") == 21.7
}

test "a reading is rounded to a tenth, however many places it has" {
  expect Scale.fahrenheit.parse(each("71.66666667", "71.66666666666667", "71.6500001")) == 71.7
  expect Scale.fahrenheit.parse(each("71.55", "71.65")) == 71.6
  expect Scale.celsius.parse("-3.3333333333") == -3.3
}

test "each scale has its own limits" {
  expect Scale.celsius.parse("60") == 60
  expect Scale.celsius.parse(each("71", "-90.1", "141F")) is none
  expect Scale.fahrenheit.parse("71C") is none
}

test "a temperature has to be one number, with at most a degree sign and a scale" {
  expect Scale.fahrenheit.parse(each("F", "°", "71K", "71CF", "70-72", "7 1", "nan", "infinity"))
    is none
}

test "a possible temperature is possible on the other scale too" (
  degrees: Temperature,
  from: Scale,
  to: Scale,
) {
  converted = to.parse("{degrees}{from.letter}")
  expect (converted is some(found) and to.is_possible(found)) == from.is_possible(degrees)
}

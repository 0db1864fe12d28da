// Temperature scales, and temperatures as volunteers write them: 71, 71.5°, 71 F or 22°C.
import unicode
import ./heat { Degrees, Temperature }

// The limits lie just outside the air temperatures on record, so a reading beyond them is a typo.
pub table Scale | letter: Str | coldest: Temperature | hottest: Temperature {
  fahrenheit    | "F"         | -130                 | 140
  celsius       | "C"         | -90                  | 60
}

pub fn Scale.is_possible(self, degrees: Degrees) -> Bool { @coldest <= degrees <= @hottest }

fn convert(reading: Temperature, from: Scale, to: Scale) -> Temperature {
  require from.is_possible(reading)

  converted: Degrees? = match (from, to) {
    (:fahrenheit, :celsius) => Degrees(reading - 32).mul_div(5, 9, :half_even)
    (:celsius, :fahrenheit) => Degrees(reading).mul_div(9, 5, :half_even).map(rise => rise + 32)
    (:fahrenheit, :fahrenheit) | (:celsius, :celsius) => reading
  }

  converted else panic("a temperature is too small to overflow")
}

// The number in a temperature, and the scale whose letter it ends with.
fn split_reading(text: Str) -> (F64, Scale?)? {
  upper = text.upper_ascii()
  named = Scale.all.first_where(scale => upper.ends_with(scale.letter))
  number = unicode.trim(unicode.trim(upper.trim_suffix(named?.letter else "")).trim_suffix("°"))
  (try number.to_float(), named)
}

pub fn Scale.named_in(text: Str) -> Scale? { (try split_reading(text)).1 }

// Returns a temperature on this scale. The text is on it too, unless it ends with the other's
// letter.
pub fn Scale.parse(self, text: Str) -> Temperature? {
  (number, named) = try split_reading(text)
  written_in = named else self
  reading = try Degrees.from_float(number, :half_even)
  if not written_in.is_possible(reading) { return none }
  convert(reading, written_in, self)
}

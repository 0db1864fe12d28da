// The heat that one day gives the pest, in degree-days.

pub type Degrees = Decimal(1)

// The range takes in every air temperature on record, in Fahrenheit or Celsius.
pub type Temperature = Degrees where -130 <= it <= 140

// Half of a tenth of a degree needs two places, so degree-days are exact and never rounded.
pub type DegreeDays = Decimal(2)

// The pest doesn't develop below the base, and develops no faster above the cutoff.
pub data GrowthRange { base: Temperature, cutoff: Temperature } where base < cutoff

// An amount in hundredths of a degree, which lets a claim compare temperatures with degree-days.
pub spec fn hundredths(degrees: Degrees) -> Int { degrees.units * 10 }

// How far a temperature is above the base, leaving out whatever is above the cutoff.
spec fn useful_warmth(range: GrowthRange, temperature: Temperature) -> Int {
  max(hundredths(min(temperature, range.cutoff)) - hundredths(range.base), 0)
}

// The modified average method: both temperatures are moved into the range, and the base is taken
// from their mean.
pub fn GrowthRange.degree_days(self, low: Temperature, high: Temperature) -> DegreeDays {
  claim 0 <= result.units <= hundredths(@cutoff) - hundredths(@base)
  claim 2 * result.units == useful_warmth(self, low) + useful_warmth(self, high)

  tenths = low.clamp(@base, @cutoff).units + high.clamp(@base, @cutoff).units - 2 * @base.units
  DegreeDays.units(tenths * 5)
}

// A warmer day never counts for less than a cooler one.
pub proof fn warmer_is_never_less(
  range: GrowthRange,
  cool: (Temperature, Temperature),
  warm: (Temperature, Temperature),
) {
  require cool.0 <= warm.0, cool.1 <= warm.1

  claim range.degree_days(cool.0, cool.1) <= range.degree_days(warm.0, warm.1)
}

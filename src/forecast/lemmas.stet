// Steps that the prover needs on its way to the forecast's claims and rules. None is a rule itself.
part of forecast

// ---- For `standing`

proof fn estimates_are_part_of_the_total(season: Season) {
  spec reported = season.days.filter(day => day.is_reported())
  spec unreported = season.days.filter(day => not day.is_reported())
  claim every day in unreported { day.gained >= 0 }
  claim reported.sum(day => day.gained.units) >= 0
  claim if season.days.last() is some(last) {
    last.total.units
      == reported.sum(day => day.gained.units) + unreported.sum(day => day.gained.units)
  }
}

// ---- For `estimating_never_delays`

proof fn week_of_readings(days: [Day], last: DayNumber) {
  spec week = days.filter(day => day.is_reported() and last - day.number < 7)
  spec readings = reported_readings(days).filter(one => last - one.day < 7)
  claim week.size == readings.size
  claim week.sum(day => day.gained.units) == readings.sum(one => one.gained.units)

  if days.last() is some(day) {
    earlier = days[..days.size - 1]
    week_of_readings(earlier, last)
    prove days == earlier + [day]
    prove reported_readings(days) == reported_readings(earlier) + reported_readings([day])
  }
}

// But for its estimates, where a site stands depends only on the days that it reported.
proof fn stands_on_readings(season: Season) {
  spec readings = reported_readings(season.days)
  claim (standing(season) is none) == readings.is_empty()
  claim if standing(season) is some(now) {
    week = readings.filter(one => now.day - one.day < 7)
    readings.last() is some(last)
      and now.day == last.day
      and now.total.units - now.estimated.units == readings.sum(one => one.gained.units)
      and now.pace.days == week.size
      and now.pace.gained.units == week.sum(one => one.gained.units)
  }

  if season.days.last() is some(last) {
    week_of_readings(season.days, last.number)
    earlier = season.days[..season.days.size - 1]
    prove season.days == earlier + [last]
    prove readings
      == reported_readings(earlier) + [Reading { day: last.number, gained: last.gained }]
  }
}

proof fn same_readings(plain: Season, filled: Season, threshold: Threshold, margin: Margin) {
  require reported_readings(plain.days) == reported_readings(filled.days)
  require plain.days.all(day => day.is_reported())

  claim only_adds_heat(plain, filled, threshold, margin)

  stands_on_readings(plain)
  stands_on_readings(filled)
}

import ./form
import ./samples { named }

fn report(site: Str, day: DayNumber, hour_sent: u8, moths: u32, sender: Str = "ann") -> Report {
  sent_at = Moment.epoch() + 1h * Int(hour_sent)
  Report { site: named(site), day, moths, low: 50, high: 70, sender, sent_at }
}

fn counts(reports: [Report]) -> List<Text> {
  by_site(reports).map(site => "{site.name.spelling} {site.reports.map(kept => kept.moths)}")
}

test "a correction wins wherever it is in the mailbox" {
  first = report("Hill", day: 1, hour_sent: 8, moths: 40)
  correction = report("Hill", day: 1, hour_sent: 9, moths: 4)
  expect counts([first, correction]) == ["Hill [4]"]
  expect counts([correction, first]) == ["Hill [4]"]
}

test "of two reports sent at once, the later in the mailbox wins" {
  expect counts([report("Hill", 1, 8, moths: 40), report("Hill", 1, 8, moths: 4)]) == ["Hill [4]"]
}

test "another volunteer can correct a report" {
  expect counts([report("Hill", 1, 8, 40), report("Hill", 1, 9, 4, sender: "bo")]) == ["Hill [4]"]
}

test "sites and days are kept apart and put in order, whatever a name's case" {
  reports = [report("hill", 2, 1, 20), report("Hill", 3, 2, 30), report("Creek", 2, 3, 7)]
  expect counts(reports) == ["Creek [7]", "Hill [20, 30]"]
  expect counts([]).is_empty()
}

type Place = creek | hill
type Few = u8 where it < 3

test "the kept reports are those that nothing came after" (sent: List<(Place, Few, Few)>) {
  var reports = List<Report>()
  for at, (place, day, hour) in sent { reports.push(report(place.name, day, hour, u32(at))) }

  // Each report's count is its place in the mailbox.
  expected = reports.filter(one => not reports.any(other => {
    other.site == one.site
      and other.day == one.day
      and (other.sent_at, other.moths) > (one.sent_at, one.moths)
  }))

  expect by_site(reports).flat_map(site => site.reports)
    == expected.sorted_by(kept => (kept.site.spelling, kept.day))
}

// What may come between two words of a name, and the ways to write it.
table Joint  | styles: List<Text> {
  nothing    | [""]
  space      | [" ", "  ", "\u{a0}"]
  dash       | ["-", " - ", "--", " —", "– ", "\u{a0}‒\u{a0}", "―", "−", "\u{2011}", "－", "—–-", " - - "]
  apostrophe | ["'", "‘", "’", "‚", "ʼ", "´", "`"]
  quote      | ["\"", "“", "”", "„"]
}

data Styled { joint: Joint, style: u8 }

fn Styled.written(self) -> Text { @joint.styles[Int(@style) % @joint.styles.size] }

test "a correction replaces a report just if their names differ in no more than style" (
  sent: List<(Styled, Styled)>,
) {
  var reports = List<Report>(), last_of_each = Map<(Joint, Joint), u32>()
  for at, (first, second) in sent {
    name = "Block{first.written()}1{second.written()}2"
    site = form.parse("Site: {name}\nDate: 2026-05-01\nMoths: 0\nMin: 50\nMax: 70").site
    reports.push(Report { ..report("Hill", day: 1, hour_sent: 8, moths: u32(at)), site })
    last_of_each[(first.joint, second.joint)] = u32(at)
  }

  sites = by_site(reports)
  expect sites.flat_map(site => site.reports).map(kept => kept.moths).sorted()
    == last_of_each.values().sorted()
  expect sites.all(site => site.name.spelling.is_ascii())
}

// The five fields of a report, and the labels that volunteers give them.
import unicode

pub table Field | label: Str | expected: Str {
  site          | "Site"     | "a name"
  date          | "Date"     | "a date such as 2026-05-03"
  moths         | "Moths"    | "a whole number from 0 up"
  low           | "Min"      | "a possible temperature"
  high          | "Max"      | "a possible temperature"
}

pub fn field_labeled(label: Str) -> Field? {
  match unicode.name_key(unicode.words(label).join(" ")) {
    "site" => :site
    "date" => :date
    "moths" | "moth count" | "count" => :moths
    "min" | "minimum" | "low" => :low
    "max" | "maximum" | "high" => :high
    else => none
  }
}

pub fn field_in(line: Str) -> Field? {
  (label, some(_)) = line.cut(':') else return none
  field_labeled(label)
}

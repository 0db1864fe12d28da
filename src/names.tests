// form.tests and reports.tests try names in random styles, as a volunteer's email gives them.
import ./samples { named }

test "a name is spelled with single spaces and plain punctuation" {
  expect named(" Bo’s \u{a0}„Hof“ — North… ").spelling == "Bo's \"Hof\" -- North..."
}

test "names are one site if they differ only in case, spacing and the style of punctuation" {
  expect named(each("BO’S HILL—NORTH", "bo`s  hill - – north")).key()
    == named("Bo's Hill-North").key()
  expect named(each("Bos Hill-North", "Bo's Hill North")).key() != named("Bo's Hill-North").key()
}

test "a name can't be empty, or have a letter that was lost in decoding" {
  expect SiteName.parse(each("", " \u{a0}", "Pe\u{fffd}a")) is none
}

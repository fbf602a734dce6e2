import ./rules_file
import ./samples { log_of }

fn exclusion_of(short: Str) -> Exclusion? {
  rules = rules_file.parse("from 2027-01-09 1200\nto 2027-01-09 1300\nbands 20m\nregions MA")
  rules.exclusion(log_of([short]).contacts[0])
}

test "both end minutes are inside the hours" {
  expect exclusion_of(each("1200 20 K1A MA", "1300 20 K1A MA")) is none
  expect exclusion_of(each("1159 20 K1A MA", "1301 20 K1A MA")) == :hours
}

test "the first reason that applies is given, and none for a struck contact" {
  expect exclusion_of("1159 40 K1A NU") == :hours
  expect exclusion_of("1200 40 K1A NU") == :band
  expect exclusion_of("1200 20 K1A NU") == :region
  expect exclusion_of("X 1159 40 K1A NU") is none
}

test "with no limits, nothing is excluded" (contact: Contact) {
  expect Rules {}.exclusion(contact) is none
}

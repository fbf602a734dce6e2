import ./rules_file
import ./samples { log_of }

fn exclusion_of(short: Str) -> Exclusion? {
  rules = rules_file.parse("from 2027-01-09 1200\nto 2027-01-09 1300\nbands 20m\nregions MA")
  rules.exclusion(log_of([short]).contacts[0])
}

test "both end minutes are inside the hours" {
  expect exclusion_of(each("1200 20 K1A MA", "1300 20 K1A MA")) is none
  expect exclusion_of(each("1159 20 K1A MA", "1301 20 K1A MA")) == :hours
}

test "the first reason that applies is given, and none for a struck contact" {
  expect exclusion_of("1159 40 K1A NU") == :hours
  expect exclusion_of("1200 40 K1A NU") == :band
  expect exclusion_of("1200 20 K1A NU") == :region
  expect exclusion_of("X 1159 40 K1A NU") is none
}

test "with no limits, nothing is excluded" (contact: Contact) {
  expect Rules {}.exclusion(contact) is none
}

test "listed endings come off from the right" {
  rules = rules_file.parse("suffixes P M QRP")
  expect rules.short_call(each("K1AB", "K1AB/P", "K1AB/M/QRP", "K1AB/P/P")) == "K1AB"
  expect rules.short_call("M/K1AB/P") == "M/K1AB" and rules.short_call("K1AB//P") == "K1AB/"
  other = each("K1AB/MM", "K1AB/P/7", "M/K1AB", "K1ABP", "K1AB/P/")
  expect rules.short_call(other) == other
}

test "an ending stays if what's left would lack a letter or a digit" {
  rules = rules_file.parse("suffixes 7 P K1AB")
  expect rules.short_call("K/7/P") == "K/7" and rules.short_call("7/P/7") == "7/P"
  expect rules.short_call("K7/7") == "K7" and rules.short_call("/K1AB") == "/K1AB"
}

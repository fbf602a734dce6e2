// The terms that the claims about a contest's rules use, and their lemmas. None of this runs.
//
// A function named `f_spec` checks the function `f` in rules.stet, which claims to equal it. They
// must never be merged, or one slip would change both.
part of rules

pub spec fn Rules.allows_band_spec(self, band: Band) -> Bool {
  if @bands is some(bands) { bands.has(band) }
}

spec fn Rules.allows_region_spec(self, region: Text) -> Bool {
  if @regions is some(regions) { regions.has(region) }
}

// Its region is listed. It has a listed band under per-band, and otherwise no band.
pub spec fn Rules.can_count_spec(self, multiplier: Multiplier) -> Bool {
  @allows_region_spec(multiplier.region)
    and if multiplier.band is some(band) {
      @is_per_band and @allows_band_spec(band)
    } else {
      not @is_per_band
    }
}

// A call that ends with a slash and a listed suffix is the same station as the call without them,
// if that has a letter and a digit.
pub spec fn Rules.short_call_spec(self, call: Str) -> Str {
  claim result.size <= call.size

  (rest, some(ending)) = call.cut_last('/') else return call
  if @suffixes.has(ending) and has_letter_and_digit(rest) { @short_call_spec(rest) } else { call }
}

spec fn has_letter_and_digit(call: Str) -> Bool {
  (any byte in call.bytes { byte.is_letter() }) and any byte in call.bytes { byte.is_digit() }
}

// The contact is within the hours, with both end minutes, and its band and region are listed.
pub spec fn Rules.admits(self, contact: Contact) -> Bool {
  (if @from is some(from) { from <= contact.time })
    and (if @to is some(to) { contact.time <= to })
    and @allows_band_spec(contact.slot.band)
    and @allows_region_spec(contact.region)
}

pub spec fn Multiplier.is_named(self, name: Text) -> Bool {
  if @band is some(band) {
    name.bytes == @region.bytes + ['/'] + band.label.bytes
  } else {
    name == @region
  }
}

// Adding a listed ending to a call never makes another station.
pub proof fn ending_keeps_station(rules: Rules, call: Str, suffix: Str, signed: Str) {
  require has_letter_and_digit(call), rules.suffixes.has(suffix), not suffix.has('/')
  require signed.bytes == call.bytes + ['/'] + suffix.bytes
  claim rules.short_call_spec(signed) == rules.short_call_spec(call)
}

// A short call can't be shortened again.
pub proof fn short_calls_stay(rules: Rules, call: Str) {
  claim rules.short_call_spec(rules.short_call_spec(call)) == rules.short_call_spec(call)
}

// Two sets can be equal and in different orders.
pub proof fn same_station(a: Rules, b: Rules, call: Str) {
  require a.suffixes == b.suffixes
  claim a.short_call_spec(call) == b.short_call_spec(call)
}

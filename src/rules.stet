// A contest's own rules: which contacts they exclude, which calls are one station, and what
// multiplies the score.
part rules_spec

import bytes { Bytes }
import ./contact { Band, Contact, Slot }

// What's none isn't limited.
pub data Rules {
  from: Moment? = none,
  to: Moment? = none,
  bands: Set<Band>? = none,
  regions: Set<Text>? = none,
  is_per_band: Bool = false,
  suffixes: Set<Text> = Set(),
  is_given: Bool = false,  // there's a rules file, though it may limit nothing
}

// A region as it's counted: on one band under per-band, and otherwise once for them all.
pub data Multiplier { region: Text, band: Band? = none }

// Before there were rules, just the region was saved.
pub Multiplier is Bytes {
  version = 2
  fn upgrade(take region: Text) -> Multiplier { Multiplier { region } }
}

pub fn Multiplier.name(self) -> Text {
  claim @is_named(result)

  if @band is some(band) { "{@region}/{band.label}" } else { @region }
}

pub table Exclusion | message: Str {
  hours             | "it's outside the contest's hours"
  band              | "its band isn't in the contest"
  region            | "its region isn't in the contest"
}

// The first reason that applies. A contact that's struck out is never excluded as well.
pub fn Rules.exclusion(self, contact: Contact) -> Exclusion? {
  claim (result is none) == (contact.is_struck or @admits(contact))

  if contact.is_struck { return none }
  if @from is some(from) and contact.time < from { return :hours }
  if @to is some(to) and contact.time > to { return :hours }
  if not @allows_band(contact.slot.band) { return :band }
  if not @allows_region(contact.region) { return :region }
  none
}

// The contact, with its station's short call in place of the one that was logged.
pub fn Rules.as_counted(self, contact: Contact) -> Contact {
  claim result.slot == @station(contact.slot) and result.time == contact.time
  claim result.region == contact.region and result.is_struck == contact.is_struck
  claim if @suffixes.is_empty() { result == contact }

  Contact { ..contact, slot: @station(contact.slot) }
}

pub fn Rules.station(self, slot: Slot) -> Slot {
  claim result.call == @short_call_spec(slot.call) and result.band == slot.band

  Slot { call: @short_call(slot.call), band: slot.band }
}

// The call without its listed endings, which come off while what's left has a letter and a digit.
fn Rules.short_call(self, call: Str) -> Str {
  claim result == @short_call_spec(call)

  if @suffixes.is_empty() { return call }

  // These are found once, so that a call with very many endings takes just one pass.
  first_letter = call.bytes.find_where(byte => byte.is_letter()) else return call
  first_digit = call.bytes.find_where(byte => byte.is_digit()) else return call
  var short = call
  loop {
    decreases short.size

    (rest, some(ending)) = short.cut_last('/') else return short
    if rest.size <= max(first_letter, first_digit) or not @suffixes.has(ending) { return short }
    short = rest
  }
}

pub fn Rules.multiplier(self, contact: Contact) -> Multiplier {
  claim result.region == contact.region
  claim if @is_per_band { result.band == contact.slot.band } else { result.band is none }

  Multiplier { region: contact.region, band: if @is_per_band { contact.slot.band } else { none } }
}

// Every listed region, which under per-band is paired with each listed band.
pub fn Rules.listed_multipliers(self) -> Set<Multiplier> {
  claim every each: Multiplier {
    result.has(each) == (@regions is not none and @can_count_spec(each))
  }

  var listed = Set<Multiplier>()
  regions = @regions else return listed
  for region in regions {
    invariant every each: Multiplier {
      listed.has(each) == (@can_count_spec(each) and not _rest.has(each.region))
    }

    listed.extend(@multipliers_of(region))
  }

  listed
}

fn Rules.multipliers_of(self, region: Text) -> List<Multiplier> {
  claim every each: Multiplier {
    if @allows_region_spec(region) {
      result.has(each) == (each.region == region and @can_count_spec(each))
    }
  }

  if not @is_per_band { return [Multiplier { region }] }
  listed = Band.all.filter(band => @allows_band(band)).map(band => Multiplier { region, band })

  // Without these two steps, the proof takes most of a minute.
  prove every each in listed {
    each.region == region and each.band is some(band) and @allows_band_spec(band)
  }

  prove every band: Band {
    if @allows_band_spec(band) { listed.has(Multiplier { region, band }) }
  }

  listed
}

// Whether some contact could earn it under these rules.
pub fn Rules.can_count(self, multiplier: Multiplier) -> Bool {
  claim result == @can_count_spec(multiplier)

  @allows_region(multiplier.region) and match multiplier.band {
    some(band) => @is_per_band and @allows_band(band)
    none => not @is_per_band
  }
}

pub fn Rules.allows_band(self, band: Band) -> Bool {
  claim result == @allows_band_spec(band)

  @bands?.has(band) else true
}

fn Rules.allows_region(self, region: Text) -> Bool {
  claim result == @allows_region_spec(region)

  @regions?.has(region) else true
}

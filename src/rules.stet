// A contest's own rules: which contacts they exclude, which calls are one station, and what
// multiplies the score.
import bytes { Bytes }
import ./contact { Band, Contact, Slot }

// What's none isn't limited.
pub data Rules {
  from: Moment? = none,
  to: Moment? = none,
  bands: Set<Band>? = none,
  regions: Set<Text>? = none,
  is_per_band: Bool = false,
  suffixes: Set<Text> = Set(),
  is_given: Bool = false,  // there's a rules file, though it may limit nothing
}

// A region as it's counted: on one band under per-band, and otherwise once for them all.
pub data Multiplier { region: Text, band: Band? = none }

// Before there were rules, just the region was saved.
pub Multiplier is Bytes {
  version = 2
  fn upgrade(take region: Text) -> Multiplier { Multiplier { region } }
}

pub fn Multiplier.name(self) -> Text {
  claim @is_named(result)

  if @band is some(band) { "{@region}/{band.label}" } else { @region }
}

pub spec fn Multiplier.is_named(self, name: Text) -> Bool {
  if @band is some(band) {
    name.bytes == @region.bytes + ['/'] + band.label.bytes
  } else {
    name == @region
  }
}

pub table Exclusion | message: Str {
  hours             | "it's outside the contest's hours"
  band              | "its band isn't in the contest"
  region            | "its region isn't in the contest"
}

// The first reason that applies. A contact that's struck out is never excluded as well.
pub fn Rules.exclusion(self, contact: Contact) -> Exclusion? {
  claim (result is none) == (contact.is_struck or @admits(contact))

  if contact.is_struck { return none }
  if @from is some(from) and contact.time < from { return :hours }
  if @to is some(to) and contact.time > to { return :hours }
  if not @allows_band(contact.slot.band) { return :band }
  if not @allows_region(contact.region) { return :region }
  none
}

// The contact, with its station's short call in place of the one that was logged.
pub fn Rules.as_counted(self, contact: Contact) -> Contact {
  claim result.slot == @station(contact.slot) and result.time == contact.time
  claim result.region == contact.region and result.is_struck == contact.is_struck
  claim if @suffixes.is_empty() { result == contact }

  Contact { ..contact, slot: @station(contact.slot) }
}

pub fn Rules.station(self, slot: Slot) -> Slot {
  claim result.call == @station_of(slot.call) and result.band == slot.band

  Slot { call: @short_call(slot.call), band: slot.band }
}

// The call without its listed endings, which come off while what's left has a letter and a digit.
fn Rules.short_call(self, call: Str) -> Str {
  claim result == @station_of(call)

  if @suffixes.is_empty() { return call }

  // These are found once, so that a call with very many endings takes just one pass.
  first_letter = call.bytes.find_where(byte => byte.is_letter()) else return call
  first_digit = call.bytes.find_where(byte => byte.is_digit()) else return call
  var short = call
  loop {
    decreases short.size

    (rest, some(ending)) = short.cut_last('/') else return short
    if rest.size <= max(first_letter, first_digit) or not @suffixes.has(ending) { return short }
    short = rest
  }
}

pub fn Rules.multiplier(self, contact: Contact) -> Multiplier {
  claim result.region == contact.region
  claim if @is_per_band { result.band == contact.slot.band } else { result.band is none }

  Multiplier { region: contact.region, band: if @is_per_band { contact.slot.band } else { none } }
}

// Every listed region, which under per-band is paired with each listed band.
pub fn Rules.listed_multipliers(self) -> Set<Multiplier> {
  claim every each: Multiplier {
    result.has(each) == (@regions is not none and @can_count(each))
  }

  var listed = Set<Multiplier>()
  regions = @regions else return listed
  for region in regions {
    invariant every each: Multiplier {
      listed.has(each) == (@can_count(each) and not _rest.has(each.region))
    }

    listed.extend(@multipliers_of(region))
  }

  listed
}

fn Rules.multipliers_of(self, region: Text) -> List<Multiplier> {
  claim every each: Multiplier {
    if @lists_region(region) {
      result.has(each) == (each.region == region and @can_count(each))
    }
  }

  if not @is_per_band { return [Multiplier { region }] }
  Band.all.filter(band => @allows_band(band)).map(band => Multiplier { region, band })
}

// Whether some contact could earn it under these rules.
pub fn Rules.allows(self, multiplier: Multiplier) -> Bool {
  claim result == @can_count(multiplier)

  @allows_region(multiplier.region) and match multiplier.band {
    some(band) => @is_per_band and @allows_band(band)
    none => not @is_per_band
  }
}

pub fn Rules.allows_band(self, band: Band) -> Bool { @bands?.has(band) else true }
fn Rules.allows_region(self, region: Text) -> Bool { @regions?.has(region) else true }

// The contact is within the hours, with both end minutes, and its band and region are listed.
pub spec fn Rules.admits(self, contact: Contact) -> Bool {
  (if @from is some(from) { from <= contact.time })
    and (if @to is some(to) { contact.time <= to })
    and @lists_band(contact.slot.band)
    and @lists_region(contact.region)
}

// A call that ends with a slash and a listed suffix is the same station as the call without them,
// if that has a letter and a digit.
pub spec fn Rules.station_of(self, call: Str) -> Str {
  claim result.size <= call.size

  (rest, some(ending)) = call.cut_last('/') else return call
  if @suffixes.has(ending) and has_letter_and_digit(rest) { @station_of(rest) } else { call }
}

// Adding a listed ending to a call never makes another station.
pub proof fn ending_keeps_station(rules: Rules, call: Str, suffix: Str, signed: Str) {
  require has_letter_and_digit(call), rules.suffixes.has(suffix), not suffix.has('/')
  require signed.bytes == call.bytes + ['/'] + suffix.bytes
  claim rules.station_of(signed) == rules.station_of(call)
}

// A short call can't be shortened again.
pub proof fn short_calls_stay(rules: Rules, call: Str) {
  claim rules.station_of(rules.station_of(call)) == rules.station_of(call)
}

// Two sets can be equal and in different orders.
pub proof fn same_station(a: Rules, b: Rules, call: Str) {
  require a.suffixes == b.suffixes
  claim a.station_of(call) == b.station_of(call)
}

spec fn has_letter_and_digit(call: Str) -> Bool {
  (any byte in call.bytes { byte.is_letter() }) and any byte in call.bytes { byte.is_digit() }
}

// Its region is listed. It has a listed band under per-band, and otherwise no band.
pub spec fn Rules.can_count(self, multiplier: Multiplier) -> Bool {
  @lists_region(multiplier.region)
    and if multiplier.band is some(band) {
      @is_per_band and @lists_band(band)
    } else {
      not @is_per_band
    }
}

pub spec fn Rules.lists_band(self, band: Band) -> Bool {
  if @bands is some(bands) { bands.has(band) }
}

spec fn Rules.lists_region(self, region: Text) -> Bool {
  if @regions is some(regions) { regions.has(region) }
}

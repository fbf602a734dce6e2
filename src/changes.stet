// How one version of a log's contacts became the next. Lines have no ids, so they're matched by
// what they say.
import ./contact { Contact }

// What became of a contact, with its position in the new version.
pub type Fate = kept(Size) | corrected(Size) | removed

// `fates` has one entry for each old contact. `added` has the positions of the new contacts that
// don't stand for any old one.
pub data Comparison { fates: List<Fate>, added: List<Size> }

pub type Change = added(Contact) | corrected(before: Contact, after: Contact) | removed(Contact)

// A correction is a new line with the call or the minute of one that's gone. Earlier contacts are
// matched first, so that if a file is cut short, it's the last ones that are found to be missing.
pub fn compare(before: [Contact], after: [Contact]) -> Comparison {
  var is_matched = List.filled(after.size, false)
  var fates = List.filled(before.size, Fate.removed)

  var by_contents = positions_by(after, contact => contact)
  for index, contact in before {
    at = first_unmatched(edit by_contents, contact, is_matched) else continue
    is_matched[at] = true
    fates[index] = :kept(at)
  }

  var by_call = positions_by(after, contact => contact.slot.call)
  var by_time = positions_by(after, contact => contact.time)
  for index, contact in before {
    if fates[index] is not :removed { continue }
    same_call = first_unmatched(edit by_call, contact.slot.call, is_matched)
    same_time = first_unmatched(edit by_time, contact.time, is_matched)
    at = earlier(same_call, same_time) else continue
    is_matched[at] = true
    fates[index] = :corrected(at)
  }

  var added = List<Size>()
  for at, was_matched in is_matched {
    if not was_matched { added.push(at) }
  }

  Comparison { fates, added }
}

// Each list runs from the last position to the first, so that matched ones are cheap to drop.
fn positions_by<K: Key + Copy>(contacts: [Contact], key: fn(Contact) -> K) -> Map<K, List<Size>> {
  var positions = Map<K, List<Size>>()
  for at, contact in reverse contacts { positions.get_or_insert(key(contact), []).push(at) }
  positions
}

fn first_unmatched<K: Key>(
  edit positions: Map<K, List<Size>>,
  key: K,
  is_matched: [Bool],
) -> Size? {
  edit candidates = positions.get(key) else return none
  loop {
    at = try candidates.last()
    if not is_matched[at] { return at }
    _ = candidates.pop()
  }
}

fn earlier(a: Size?, b: Size?) -> Size? {
  if a is some(first) and b is some(second) { min(first, second) } else { a else b }
}

// The corrections and removals in the old version's order, and then the additions.
pub fn between(before: [Contact], after: [Contact]) -> List<Change> {
  comparison = compare(before, after)
  var changes = List<Change>()
  for index, fate in comparison.fates {
    match fate {
      :kept(_) => {}
      :corrected(at) => changes.push(:corrected(before[index], after[at]))
      :removed => changes.push(:removed(before[index]))
    }
  }

  for at in comparison.added { changes.push(:added(after[at])) }
  changes
}

pub fn Change.describe(self) -> Text {
  match self {
    :added(contact) => "added {with_mark(contact)}"
    :removed(contact) => "removed {with_mark(contact)}"
    :corrected(before, after) => if before != (Contact { ..after, is_struck: before.is_struck }) {
      "corrected {with_mark(before)} to {with_mark(after)}"
    } else if after.is_struck {
      "struck out {after.describe()}"
    } else {
      "restored {after.describe()}"
    }
  }
}

fn with_mark(contact: Contact) -> Text {
  if contact.is_struck { "struck {contact.describe()}" } else { contact.describe() }
}

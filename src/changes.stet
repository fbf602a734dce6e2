// How one version of a log's contacts became the next. Lines have no ids, so they're matched by
// what they say.
import ./contact { Contact, Slot }

// What became of a contact, with its position in the new version.
pub type Fate = kept(Size) | corrected(Size) | removed

// `fates` has one entry for each old contact. `added` has the positions of the new contacts that
// don't stand for any old one.
pub data Comparison { fates: List<Fate>, added: List<Size> }

pub type Change = added(Contact) | corrected(before: Contact, after: Contact) | removed(Contact)

// A correction is a new line with the call or the minute of one that's gone. Closer likenesses are
// matched first. Among equal ones, earlier contacts are, so that if a file is cut short, it's the
// last ones that are found to be missing.
pub fn compare(before: [Contact], after: [Contact]) -> Comparison {
  claim result.fates.size == before.size
  claim every index, fate in result.fates { is_possible(before[index], fate, after) }

  var is_matched = List.filled(after.size, false)
  var fates = List.filled(before.size, Fate.removed)
  var positions = positions_by_clue(after)

  for index, contact in before {
    at = first_unmatched(edit positions, :contents(contact), is_matched) else continue
    is_matched[at] = true
    fates[index] = :kept(at)
  }

  for index, contact in before {
    if fates[index] is not :removed { continue }
    clue = Clue.slot_at(contact.slot, contact.time)
    at = first_unmatched(edit positions, clue, is_matched) else continue
    is_matched[at] = true
    fates[index] = :corrected(at)
  }

  for index, contact in before {
    invariant every i, fate in fates { is_possible(before[i], fate, after) }
    invariant is_index(positions, after)

    if fates[index] is not :removed { continue }
    same_call = first_unmatched(edit positions, :call(contact.slot.call), is_matched)
    same_time = first_unmatched(edit positions, :time(contact.time), is_matched)
    at = earlier(same_call, same_time) else continue
    is_matched[at] = true
    fates[index] = :corrected(at)
  }

  var added = List<Size>()
  for at, was_matched in is_matched {
    if not was_matched { added.push(at) }
  }

  Comparison { fates, added }
}

pub spec fn could_be(was: Contact, now: Contact) -> Bool {
  was.slot.call == now.slot.call or was.time == now.time
}

pub spec fn is_possible(was: Contact, fate: Fate, after: [Contact]) -> Bool {
  match fate {
    :kept(at) => at < after.size and after[at] == was
    :corrected(at) => at < after.size and could_be(was, after[at])
    :removed => true
  }
}

// What a contact can be looked up by.
type Clue = contents(Contact) | slot_at(Slot, Moment) | call(Text) | time(Moment)

// Each list runs from the last position to the first, so that matched ones are cheap to drop.
type Positions = Map<Clue, List<Size>>

spec fn fits(clue: Clue, contact: Contact) -> Bool {
  match clue {
    :contents(whole) => contact == whole
    :slot_at(slot, time) => contact.slot == slot and contact.time == time
    :call(call) => contact.slot.call == call
    :time(time) => contact.time == time
  }
}

spec fn is_index(positions: Positions, contacts: [Contact]) -> Bool {
  every clue, listed in positions {
    every at in listed { at < contacts.size and fits(clue, contacts[at]) }
  }
}

fn positions_by_clue(contacts: [Contact]) -> Positions {
  claim is_index(result, contacts)

  var positions = Positions()
  for at, contact in reverse contacts {
    positions.get_or_insert(:contents(contact), []).push(at)
    positions.get_or_insert(:slot_at(contact.slot, contact.time), []).push(at)
    positions.get_or_insert(:call(contact.slot.call), []).push(at)
    positions.get_or_insert(:time(contact.time), []).push(at)
  }

  positions
}

fn first_unmatched(edit positions: Positions, clue: Clue, is_matched: [Bool]) -> Size? {
  claim if result is some(at) { (old positions).get(clue) is some(listed) and listed.has(at) }
  claim every each, left in positions {
    (old positions).get(each) is some(listed) and every at in left { listed.has(at) }
  }

  edit candidates = positions.get(clue) else return none
  loop {
    at = try candidates.last()
    if not is_matched[at] { return at }
    _ = candidates.pop()
  }
}

fn earlier(a: Size?, b: Size?) -> Size? {
  if a is some(first) and b is some(second) { min(first, second) } else { a else b }
}

// The corrections and removals in the old version's order, and then the additions.
pub fn between(before: [Contact], after: [Contact]) -> List<Change> {
  comparison = compare(before, after)
  var changes = List<Change>()
  for index, fate in comparison.fates {
    match fate {
      :kept(_) => {}
      :corrected(at) => changes.push(:corrected(before[index], after[at]))
      :removed => changes.push(:removed(before[index]))
    }
  }

  for at in comparison.added { changes.push(:added(after[at])) }
  changes
}

pub fn Change.describe(self) -> Text {
  match self {
    :added(contact) => "added {with_mark(contact)}"
    :removed(contact) => "removed {with_mark(contact)}"
    :corrected(before, after) => if before != (Contact { ..after, is_struck: before.is_struck }) {
      "corrected {with_mark(before)} to {with_mark(after)}"
    } else if after.is_struck {
      "struck out {after.describe()}"
    } else {
      "restored {after.describe()}"
    }
  }
}

fn with_mark(contact: Contact) -> Text {
  if contact.is_struck { "struck {contact.describe()}" } else { contact.describe() }
}

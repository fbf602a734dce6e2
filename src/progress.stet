// How far through the old version of a log a rewrite must have got, given what it has written.
//
// Contacts often share a minute or a call, so a new line may stand for any of several old ones.
// Only the earliest of those is certain to have been reached.
import ./changes { could_be }
import ./contact { Contact }
import ./logbook { Row }

// True if `after` could be the start of a rewrite that has yet to write a contact which it lacks.
pub fn may_be_cut(before: [Row], after: [Row]) -> Bool {
  claim if is_cut_rewrite(before, after) { result }

  reached = lines_reached(before, after) else return false
  written = Set.of(after)
  before[reached..].any(line => line is not none and not written.has(line))
}

// The same, if the last lines may be new contacts that were logged after the rewrite had died.
pub fn may_be_cut_then_logged(before: [Row], after: [Row]) -> Bool {
  claim if is_cut_rewrite(before, after) or is_cut_then_logged(before, after) { result }

  known = Set.of(before)
  var cut = after.size
  while cut > 0 and after[cut - 1] is some(last) and is_new(last, known) { cut -= 1 }

  prove every later in cut..=after.size {
    if is_cut_rewrite(before, after[..later]) { is_cut_rewrite(before, after[..cut]) }
  } by {
    cut_earlier(before, after[..later], cut)
  }

  may_be_cut(before, after[..cut])
}

// A line that's struck out may be a new contact too, but not if it's just an old one struck out.
fn is_new(contact: Contact, known: Set<Row>) -> Bool {
  not known.has(contact) and not known.has(Contact { ..contact, is_struck: false })
}

// The start of a rewrite that's been cut is one too.
proof fn cut_earlier(before: [Row], after: [Row], cut: Size) {
  require cut <= after.size
  claim if is_cut_rewrite(before, after) { is_cut_rewrite(before, after[..cut]) }

  prove every origins: List<Size>, next: Size {
    if is_edit_up_to(next, before, after, origins) {
      is_edit_up_to(next, before, after[..cut], origins[..cut])
    }
  }
}

// The fewest old lines that can be edited to give `after`, or none if no number of them can.
fn lines_reached(before: [Row], after: [Row]) -> Size? {
  claim if result is some(reached) { reached <= before.size }
  claim every origins: List<Size>, next: Size {
    if is_edit_up_to(next, before, after, origins) { result is some(reached) and reached <= next }
  }

  var matched = 0
  for at, line in before {
    invariant every origins: List<Size>, next: Size {
      if is_edit_up_to(next, before, after, origins) {
        at <= next and (matched == after.size or at <= origins[matched])
      }
    }

    if matched == after.size { return at }
    if may_stand_for(line, after[matched]) { matched += 1 }
  }

  if matched == after.size { before.size } else { none }
}

fn may_stand_for(was: Row, now: Row) -> Bool {
  old_contact = was else return true
  new_contact = now else return true
  old_contact.time == new_contact.time or old_contact.slot.call == new_contact.slot.call
}

// A writer has kept, corrected or deleted each line up to some point, and stopped. A contact from
// beyond that point is missing from what it wrote.
pub spec fn is_cut_rewrite(before: [Row], after: [Row]) -> Bool {
  any origins: List<Size>, next: Size {
    is_edit_up_to(next, before, after, origins)
      and next < before.size
      and before[next] is not none
      and not after.has(before[next])
  }
}

// The same, and then its program has logged any number of new contacts. They may be struck out, as
// the first one is if the writer stopped just after an `X-`.
pub spec fn is_cut_then_logged(before: [Row], after: [Row]) -> Bool {
  any cut in 0..=after.size {
    is_cut_rewrite(before, after[..cut]) and every at in cut..after.size {
      after[at] is some(contact)
        and not before.has(after[at])
        and not before.has(some(Contact { ..contact, is_struck: false }))
    }
  }
}

// `origins` says which old line each new one came from. They're in order, and all before `next`.
spec fn is_edit_up_to(next: Size, before: [Row], after: [Row], origins: [Size]) -> Bool {
  next <= before.size
    and origins.size == after.size
    and (every at, origin in origins { origin < next and is_correction(before[origin], after[at]) })
    and every at in 1..origins.size { origins[at - 1] < origins[at] }
}

// An unreadable line can be mended to any contact, and any line can be broken.
spec fn is_correction(was: Row, now: Row) -> Bool {
  if was is some(old_contact) and now is some(new_contact) {
    could_be(old_contact, new_contact)
  } else {
    true
  }
}

// The terms that the claims about rewrites use, and a lemma. None of this runs.
//
// A function named `f_spec` checks the function `f` in rewrites.stet, which claims to equal it.
// They must never be merged, or one slip would change both.
part of rewrites

// Every accepted contact is still there, unchanged and in its place.
pub spec fn only_adds_spec(accepted: Logbook, found: Logbook) -> Bool {
  accepted.contacts.size <= found.contacts.size
    and every at, contact in accepted.contacts { found.contacts[at] == contact }
}

// Every contact that's found is the one that was accepted in that place.
spec fn is_just_the_start_spec(accepted: Logbook, found: Logbook) -> Bool {
  found.contacts.size <= accepted.contacts.size
    and every at, contact in found.contacts { accepted.contacts[at] == contact }
}

// It ends with a mark, and has more of them than the old version had before its last contact.
pub spec fn adds_end_mark_spec(accepted: Logbook, found: Logbook) -> Bool {
  found.final_end_marks > 0
    and found.inner_end_marks + found.final_end_marks > accepted.inner_end_marks
}

spec fn gains_bad_line_spec(accepted: Logbook, found: Logbook) -> Bool {
  any bad in found.bad_lines {
    copies(found.bad_lines, bad.text) > copies(accepted.bad_lines, bad.text)
  }
}

spec fn copies(lines: [BadLine], text: List<u8>) -> Int { lines.count(line => line.text == text) }

// The ways that a file looks when it's caught in mid-rewrite: still changing, cut inside a line, or
// shorter than it was, and either open for writing or without its old ending.
pub spec fn looks_unfinished(accepted: Logbook, found: Logbook, writer: Writer) -> Bool {
  is_shorter = found.contacts.size < accepted.contacts.size
  writer is :active
    or found.has_partial_line
    or is_shorter and (writer is not :idle(:closed) or lacks_ending(accepted, found))
}

// It has no end mark, and it had one before, or is just the start of what it was, or has nothing
// that could be its old last contact.
spec fn lacks_ending(accepted: Logbook, found: Logbook) -> Bool {
  found.final_end_marks == 0
    and (accepted.final_end_marks > 0
      or is_just_the_start_spec(accepted, found)
      or accepted.contacts.last() is some(old_last)
        and every contact in found.contacts { not changes.could_be(old_last, contact) })
}

// A rewrite has stopped short, and the contacts that were logged since don't yet fill the gap.
pub spec fn is_logged_after_cut(accepted: Logbook, found: Logbook) -> Bool {
  progress.is_cut_then_logged(accepted.rows(), found.rows())
    and found.contacts.size < accepted.contacts.size
    and not adds_end_mark_spec(accepted, found)
}

// A contact is gone or changed and there's a new unreadable line, and logging hasn't resumed.
pub spec fn looks_damaged(accepted: Logbook, found: Logbook) -> Bool {
  (any contact in accepted.contacts { not found.contacts.has(contact) })
    and gains_bad_line_spec(accepted, found)
    and not ends_with_new_contact(accepted, found)
}

spec fn ends_with_new_contact(accepted: Logbook, found: Logbook) -> Bool {
  found.contacts.size >= accepted.contacts.size
    and accepted.contacts.last() is some(old_last)
    and found.contacts.last() is some(new_last)
    and new_last.time > old_last.time
    and not accepted.contacts.has(new_last)
}

// Wherever a program that keeps its log open and in time order stalls, and whatever it has inserted
// or changed, what it has written has a line for each station and band that it's going to keep.
pub proof fn stalling_withdraws_nothing(
  accepted: Logbook,
  found: Logbook,
  writer: Writer,
  to_come: [Contact],
) {
  require writer is not :idle(:closed)
  require is_in_time_order(accepted.contacts), is_in_time_order(found.contacts + to_come)
  claim if judge(accepted, found, writer) returns verdict {
    verdict is :hold(_) or every kept in to_come {
      if accepted.contacts.has(kept) {
        any written in found.contacts { written.slot == kept.slot }
      }
    }
  }
}

spec fn is_in_time_order(contacts: [Contact]) -> Bool {
  every later, contact in contacts {
    every earlier in 0..later { contacts[earlier].time <= contact.time }
  }
}

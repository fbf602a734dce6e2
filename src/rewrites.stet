// Whether a new version of a log can be accepted, or may be a rewrite that hasn't finished.
//
// Waiting isn't enough to tell, since a writer can stall for any length of time, or die. So a
// version that changes earlier contacts has to show, by what's in it, that its writer got to the
// end.
part rewrites_spec

import ./changes { Comparison }
import ./contact { Contact }
import ./logbook { BadLine, Logbook }
import ./progress { is_cut_rewrite }

// Whether any program has a file open for writing.
pub type Openness =
  | open
  | maybe_open  // the system didn't say, and it can't be ruled out
  | closed
  | not_asked

// What's known about a file's writer. It's active if the file has changed within the settling time.
pub type Writer = active | idle(Openness)

// Why a version isn't accepted.
pub table Hold | message: Str {
  unsettled    | "it's still changing"
  partial_line | "its last line is unfinished"
  open         | "a program still has it open for writing"
  maybe_open   | "a program may still have it open for writing. If none does, open it for writing and close it, as a plain touch does, or restart the watcher"
  damaged      | "a contact is gone or changed, and a new line can't be read. Mend or delete it"
  cut_short    | "it may have been cut short. If it's complete, add the line END-OF-LOG:"
  old_end_mark | "contacts used to follow its END-OF-LOG: line. If it's complete, add another"
}

pub type Verdict = append | rewrite | hold(Hold)

pub fn judge(accepted: Logbook, found: Logbook, writer: Writer) -> Verdict {
  claim (result is :append) == only_adds_spec(accepted, found)
  claim if result is :rewrite { not looks_unfinished(accepted, found, writer) }
  claim if result is :rewrite { not looks_damaged(accepted, found) }
  claim if is_cut_rewrite(accepted.rows(), found.rows())
      and not adds_end_mark_spec(accepted, found) {
    result is not :rewrite
  }

  claim if is_logged_after_cut(accepted, found) { result is not :rewrite }
  claim if result is :hold(:open) { writer is :idle(:open) }

  // A finished rewrite that's marked as such is never refused.
  claim if writer is :idle(:closed)
      and not found.has_partial_line
      and not gains_bad_line_spec(accepted, found) {
    if found.final_end_marks > 0 and found.inner_end_marks >= accepted.inner_end_marks {
      result is not :hold(_)
    }
  }

  if only_adds(accepted, found) { return :append }

  // Nothing in a file is believed until it has settled and ends with a whole line.
  :idle(openness) = writer else return :hold(:unsettled)
  if found.has_partial_line { return :hold(:partial_line) }

  // These are README.md's three ways to accept an edit, and any one is enough.
  revision = Revision.new(accepted, found)
  doubt = revision.doubt(openness)
  is_finished = revision.has_resumed_logging()
    or doubt is none and adds_end_mark(accepted, found)
    or doubt is none and revision.is_as_complete_as_before()
  if is_finished { :rewrite } else { :hold(doubt else why_incomplete(found)) }
}

// A new version of a log, set against the accepted one.
type Revision {
  accepted: read Logbook,
  found: read Logbook,
  comparison: Comparison,
  may_be_cut: Bool,  // it could be the start of a rewrite that has yet to write an old contact
}

fn Revision.new(accepted: Logbook, found: Logbook) -> Revision {
  comparison = changes.compare(accepted.contacts, found.contacts)

  // A new contact can look like a correction of the old last one, so it isn't believed in a log
  // that's shorter than it was.
  may_be_cut = if found.contacts.size < accepted.contacts.size {
    progress.may_be_cut_then_logged(accepted.rows(), found.rows())
  } else {
    progress.may_be_cut(accepted.rows(), found.rows())
  }

  Revision { accepted, found, comparison, may_be_cut }
}

// A reason not to trust the way that the file ends.
fn Revision.doubt(self, openness: Openness) -> Hold? {
  match openness {
    // Even an end mark may be left over from the old version, if that's being overwritten in place.
    :open => :open
    :maybe_open | :not_asked => :maybe_open
    :closed => if @is_damaged() { :damaged } else { none }
  }
}

// What looks like a correction may be another contact, beside the line that was broken.
fn Revision.is_damaged(self) -> Bool {
  @comparison.fates.any(fate => fate is not :kept(_)) and gains_bad_line(@accepted, @found)
}

fn why_incomplete(found: Logbook) -> Hold {
  if found.final_end_marks > 0 { :old_end_mark } else { :cut_short }
}

// The log is as long as it was, and ends with a new contact that comes after all the old ones. If
// it's no later than the old last one, it may have been inserted, or that one's time may be wrong.
//
// Some programs never close their log, so this is the only sign that they'll ever give.
fn Revision.has_resumed_logging(self) -> Bool {
  old_last = @accepted.contacts.last() else return false
  new_last = @found.contacts.last() else return false
  ends_with_addition = @comparison.added.last() == @found.contacts.size - 1
  not @may_be_cut
    and @found.contacts.size >= @accepted.contacts.size
    and ends_with_addition
    and not @accepted.contacts.has(new_last)
    and (new_last.time > old_last.time
      or @reaches_old_end()
        and @has_written_all_since(new_last.time)
        and not gains_bad_line(@accepted, @found))
}

// A program may append after an end mark, and a later rewrite could be cut just after that mark.
fn adds_end_mark(accepted: Logbook, found: Logbook) -> Bool {
  claim result == adds_end_mark_spec(accepted, found)

  found.final_end_marks > 0
    and found.final_end_marks > accepted.inner_end_marks - found.inner_end_marks
}

// It goes on to where the accepted version ended, or has all of that version's contacts anyway.
fn Revision.is_as_complete_as_before(self) -> Bool {
  keeps_end_mark = @accepted.final_end_marks == 0 or @found.final_end_marks > 0
  may_stop_short = @may_be_cut or is_just_the_start(@accepted, @found)
  keeps_end_mark
    and not may_stop_short
    and (@reaches_old_end() or has_every_contact(@accepted, @found))
}

// A file is written from front to back, so it's whole if it gets to the old last contact, or to
// that contact's correction. But if lines have moved, a missing one may just not be written yet.
fn Revision.reaches_old_end(self) -> Bool {
  fates = @comparison.fates
  kept = fates.filter_map(fate => if fate is :kept(at) { at } else { none })
  if fates.has(:removed) and not kept.is_sorted() { return false }

  last_kept = kept.max() else -1
  match fates.last() {
    some(:kept(_)) => true
    some(:corrected(at)) => at > last_kept and not @moves_before_gap(@found.contacts[at])
    some(:removed) | none => false
  }
}

// A program that sorts by time would write this correction before a contact that's now missing.
fn Revision.moves_before_gap(self, correction: Contact) -> Bool {
  any index, fate in @comparison.fates {
    fate is :removed and correction.time < @accepted.contacts[index].time
  }
}

// A line with another call or band may be an inserted contact, unless it's out of time order.
fn Revision.has_written_all_since(self, time: Moment) -> Bool {
  every index, was in @accepted.contacts {
    was.time < time
      or @comparison.fates[index] is :kept(at) | :corrected(at)
        and (@found.contacts[at].slot == was.slot or @found.contacts[at].time > time)
  }
}

pub fn only_adds(accepted: Logbook, found: Logbook) -> Bool {
  claim result == only_adds_spec(accepted, found)

  size = accepted.contacts.size
  size <= found.contacts.size and found.contacts[..size] == accepted.contacts
}

fn is_just_the_start(accepted: Logbook, found: Logbook) -> Bool {
  claim result == is_just_the_start_spec(accepted, found)

  size = found.contacts.size
  size <= accepted.contacts.size and accepted.contacts[..size] == found.contacts
}

fn gains_bad_line(accepted: Logbook, found: Logbook) -> Bool {
  claim result == gains_bad_line_spec(accepted, found)

  before = count_by_text(accepted.bad_lines)
  after = count_by_text(found.bad_lines)
  found.bad_lines.any(bad => (after.get(bad.text) else 0) > (before.get(bad.text) else 0))
}

fn count_by_text(lines: [BadLine]) -> Map<List<u8>, Int> {
  claim every text: List<u8> { (result.get(text) else 0) == copies(lines, text) }

  var counts = Map<List<u8>, Int>()
  for line in lines { counts.increment(line.text) }
  counts
}

// Copies of a doubled line can't be told apart, so an edit to one can look like a reordering.
fn has_every_contact(accepted: Logbook, found: Logbook) -> Bool {
  claim result == every contact in accepted.contacts { found.contacts.has(contact) }

  Set.of(found.contacts).has_all(Set.of(accepted.contacts))
}

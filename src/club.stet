// The accepted logs, their tally, and what the club has lost and needs again.
part club_saving, club_spec

import bytes { Bytes }
import ./batch { Batch }
import ./contact { Contact, Slot }
import ./logbook { Logbook }
import ./progress { is_cut_rewrite }
import ./report { Report }
import ./rewrites {
  Hold, Writer, adds_end_mark_spec, is_logged_after_cut, looks_damaged, looks_unfinished,
  only_adds_spec,
}
import ./rules { Multiplier, Rules, short_calls_stay }
import ./score { Entry, Logs, Tally }

// Each need is kept in the form that it counted in, even if the rules now put it out of reach or
// shorten its call, since later rules may not. The kept needs only change when a batch ends.
pub type Club {
  pub readonly logs: Logs,
  pub readonly rules: Rules,
  pub readonly tally: Tally,
  pub readonly kept_needs: Map<Slot, Entry>,  // in order of loss, with the last credited contact
  pub readonly kept_region_needs: Set<Multiplier>,
  pub readonly batch: Batch = Batch.new(),  // the changes that don't count yet
}
  // The tally is never out of date.
  claim score.is_count_of(@tally, @logs, @rules)

  // Nobody is sent after a station or a region that still counts.
  claim every slot, _ in @kept_needs { not @counted().credits.has(slot) }
  claim every region in @kept_region_needs { not @counted().regions.has(region) }

  // The board names a need by its contact.
  claim every slot, lost in @kept_needs { lost.contact.slot == slot }
  claim every slot, credit in @counted().credits { credit.contact.slot == slot }

pub type Outcome = unchanged | accepted | held(Hold)

pub fn Club.new(take logs: Logs, take rules: Rules = Rules {}) -> Club {
  tally = score.count(logs, rules)
  Club { logs, rules, tally, kept_needs: Map(), kept_region_needs: Set() }
}

// This is the only way that a contact is added, changed or withdrawn. It's part of a batch.
pub fn Club.offer(edit self, name: Text, found: Logbook, writer: Writer) -> Outcome {
  claim if result is :held(_) { identical(self, old self) } else { @logs.get(name) == found }
  claim if result is :unchanged { identical(self, old self) }
  claim every other: Text { other == name or @logs.get(other) == (old @logs).get(other) }

  // A new log or an append is always accepted.
  claim if result is :held(_) {
    (old @logs).get(name) is some(was) and not only_adds_spec(was, found)
  }

  // A file that's caught in mid-rewrite withdraws nothing.
  claim if (old @logs).get(name) is some(was) and looks_unfinished(was, found, writer) {
    @logs.get(name) is some(now) and only_adds_spec(was, now)
  }

  // However long its writer has been gone, a rewrite that keeps, corrects or deletes each line in
  // turn withdraws no contact that it has yet to write.
  claim if (old @logs).get(name) is some(was) and is_cut_rewrite(was.rows(), found.rows()) {
    adds_end_mark_spec(was, found) or @logs.get(name) is some(now) and only_adds_spec(was, now)
  }

  // Nor does it once its program has logged on, for as long as the log is shorter than it was.
  claim if (old @logs).get(name) is some(was) and is_logged_after_cut(was, found) {
    result is :held(_)
  }

  // A contact whose line has been broken isn't taken for a deleted or corrected one.
  claim if (old @logs).get(name) is some(was) and looks_damaged(was, found) { result is :held(_) }

  // The rules have no say in what's held.
  claim (result is :held(_))
    == ((old @logs).get(name) is some(was) and rewrites.judge(was, found, writer) is :hold(_))
  claim identical(@rules, old @rules)

  claim @has_same_past(old self)

  // An accepted version adds its report to the batch.
  claim if result is :accepted {
    @batch.reports.last() is some(report)
      and report.announces(old @tally, @tally)
      and @batch.reports == (old @batch).reports + [report]
  }

  if @logs.get(name) is some(accepted) {
    if accepted == found { return :unchanged }
    if rewrites.judge(accepted, found, writer) is :hold(why) { return :held(why) }
  }

  previous = copy @logs.get(name)
  @logs[name] = found
  before = replace(edit @tally, score.count(@logs, @rules))
  report = Report.new(name, previous, found, @rules, before, @tally)
  @batch.add(before, report)
  :accepted
}

// Counts the same logs afresh under other rules, as part of a batch.
pub fn Club.change_rules(edit self, rules: Rules) {
  claim @rules == rules and identical(@logs, old @logs)
  claim @has_same_past(old self) and identical(@batch.reports, (old @batch).reports)

  @rules = rules
  before = replace(edit @tally, score.count(@logs, @rules))
  @batch.add(before, none)
}

// Those that are struck out or excluded are among them.
pub fn Club.has_contacts_in(self, name: Text) -> Bool {
  @logs.get(name) is some(log) and not log.contacts.is_empty()
}

// Drops a log that has no contacts, and returns whether there was such a log.
pub fn Club.forget(edit self, name: Text) -> Bool {
  require not @has_contacts_in(name)
  claim not @logs.has(name) and result == (old @logs).has(name)
  claim every other: Text { other == name or @logs.get(other) == (old @logs).get(other) }
  claim if not result { identical(self, old self) }

  // No contact is lost, and so no credit or need changes.
  claim every each_name, log in old @logs { log.contacts.is_empty() or @logs.get(each_name) == log }
  claim identical(@tally, old @tally) and identical(@rules, old @rules)
  claim @has_same_past(old self) and identical(@batch, old @batch)

  if not @logs.has(name) { return false }
  _ = @logs.swap_remove(name)
  true
}

// Makes the tally count, brings the needs up to date, and returns the batch's reports.
pub fn Club.end_batch(edit self) -> List<Report> {
  claim @is_between_batches() and @remembers(old self)
  claim identical(@logs, old @logs) and identical(@rules, old @rules)
  claim identical(@tally, old @tally)
  claim if (old self).is_between_batches() { identical(self, old self) }
  claim (old @batch).is_reported_by(result, @tally)

  before = @batch.before else return []
  update_needs(edit @kept_needs, edit @kept_region_needs, before, @tally)
  replace(edit @batch, Batch()).into_reports(@tally)
}

fn update_needs(
  edit needed: Map<Slot, Entry>,
  edit regions: Set<Multiplier>,
  before: Tally,
  after: Tally,
) {
  claim every slot: Slot {
    needed.has(slot)
      == (((old needed).has(slot) or before.credits.has(slot)) and not after.credits.has(slot))
  }

  claim every slot, lost in needed {
    (old needed).get(slot) == lost or before.credits.get(slot) == lost
  }

  claim every region: Multiplier {
    regions.has(region)
      == (((old regions).has(region) or before.regions.has(region))
        and not after.regions.has(region))
  }

  needed.retain((slot, _) => not after.credits.has(slot))
  for slot, credit in before.credits {
    if not after.credits.has(slot) { needed[slot] = credit }
  }

  regions = regions.union(before.regions).difference(after.regions)
}

// The stations to go after under the rules in force, by their short calls. Where several needs are
// for one station, it has the contact that was lost last.
pub fn Club.shown_needs(self) -> Map<Slot, Entry> {
  claim every station: Slot { result.has(station) == @shows_need_for(station) }
  claim every station, need in result {
    need.contact.slot == station and any slot, lost in @kept_needs {
      @rules.station(slot) == station
        and need.contact.region == lost.contact.region
        and need.log == lost.log
    }
  }

  var shown = Map<Slot, Entry>()
  for slot, lost in @kept_needs {
    station = @rules.station(slot)
    if not @rules.allows_band(slot.band) or @tally.credits.has(station) { continue }
    shown[station] = Entry { ..lost, contact: Contact { ..lost.contact, slot: station } }
  }

  shown
}

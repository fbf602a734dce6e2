// The accepted logs, their tally, and what the club has lost and needs again.
import bytes { Bytes }
import ./contact { Contact, Slot }
import ./logbook { Logbook }
import ./progress { is_cut_rewrite }
import ./report { Report }
import ./rewrites {
  Hold, Writer, adds_end_mark_spec, is_logged_after_cut, looks_damaged, looks_unfinished,
  only_adds_spec,
}
import ./rules { Multiplier, Rules, short_calls_stay }
import ./score { Entry, Logs, Tally }

// Each need is kept in the form that it counted in, even if the rules now put it out of reach or
// shorten its call, since later rules may not.
//
// Changes that are accepted together make a batch. The tallies between them depend on the order of
// the logs and never count, so the needs are only brought up to date when the batch ends.
pub type Club {
  pub readonly logs: Logs,
  pub readonly rules: Rules,
  pub readonly tally: Tally,
  pub readonly needed: Map<Slot, Entry>,  // in order of loss, with the last credited contact
  pub readonly needed_regions: Set<Multiplier>,
  pub readonly before_batch: Tally? = none,  // none between batches
}
  // The tally is never out of date.
  claim score.is_count_of(@tally, @logs, @rules)

  // Nobody is sent after a station or a region that still counts.
  claim every slot, _ in @needed { not @counted().credits.has(slot) }
  claim every region in @needed_regions { not @counted().regions.has(region) }

  // The board names a need by its contact.
  claim every slot, lost in @needed { lost.contact.slot == slot }
  claim every slot, credit in @counted().credits { credit.contact.slot == slot }

// The last tally that has counted.
pub spec fn Club.counted(self) -> Tally { @before_batch else @tally }

pub type Outcome = unchanged | accepted(Report) | held(Hold)

pub fn Club.new(take logs: Logs, take rules: Rules = Rules {}) -> Club {
  tally = score.count(logs, rules)
  Club { logs, rules, tally, needed: Map(), needed_regions: Set() }
}

// The tally isn't saved, since it's counted again from the logs. The rules are, so that a restart
// under others can tell what used to count.
pub data Saved {
  logs: Logs,
  needed: Map<Slot, Entry>,
  needed_regions: Set<Multiplier>,
  rules: Rules = Rules {},
}

pub Saved is Bytes { is_saved = true }

pub fn Club.to_saved(self) -> Saved {
  proved require @before_batch is none
  claim @matches(result)

  Saved { logs: @logs, needed: @needed, needed_regions: @needed_regions, rules: @rules }
}

// Returns none if the needs contradict the logs, as they never do in what we saved.
pub fn Club.restore(take saved: Saved) -> Club? {
  claim if result is some(club) { club.matches(old saved) }

  Saved { logs, needed, needed_regions, rules } = take saved
  tally = score.count(logs, rules)
  if needed.any((slot, lost) => tally.credits.has(slot) or lost.contact.slot != slot) {
    return none
  }

  if needed_regions.any(region => tally.regions.has(region)) { return none }
  Club { logs, rules, tally, needed, needed_regions }
}

pub spec fn Club.matches(self, saved: Saved) -> Bool {
  @before_batch is none
    and @logs == saved.logs
    and @rules == saved.rules
    and @needed == saved.needed
    and @needed_regions == saved.needed_regions
}

pub proof fn saved_reads_back(club: Club) {
  require club.before_batch is none
  claim if bytes.encode(club.to_saved()) returns file
      and bytes.try_decode<Saved>(file) returns read_back {
    read_back is some(saved) and club.matches(saved)
  }
}

// What's saved can always be restored, and gives the same logs, rules, needs, credits and regions.
pub proof fn restart_changes_nothing(club: Club, saved: Saved) {
  require club.matches(saved)
  claim Club.restore(saved) is some(restored)
    and restored.logs == club.logs
    and restored.rules == club.rules
    and restored.needed == club.needed
    and restored.needed_regions == club.needed_regions
    and restored.tally == club.tally

  score.one_tally(
    club.logs,
    club.rules,
    club.tally,
    saved.logs,
    saved.rules,
    score.count(saved.logs, saved.rules),
  )

  prove every slot, lost in saved.needed {
    not club.tally.credits.has(slot) and lost.contact.slot == slot
  }

  prove every region in saved.needed_regions { not club.tally.regions.has(region) }
}

// Counts the same logs afresh under other rules, as part of a batch.
pub fn Club.change_rules(edit self, rules: Rules) {
  claim @rules == rules and identical(@logs, old @logs)
  claim @has_same_past(old self)

  @rules = rules
  before = replace(edit @tally, score.count(@logs, @rules))
  if @before_batch is none { @before_batch = before }
}

// Makes the tally count, and leaves the batch's reports with only the needs that it has really
// made.
pub fn Club.end_batch(edit self, edit reports: List<Report>) {
  claim @before_batch is none and @remembers(old self)
  claim identical(@logs, old @logs) and identical(@rules, old @rules)
  claim identical(@tally, old @tally)
  claim if old @before_batch is none { identical(self, old self) }
  claim reports.size == (old reports).size
  claim if old @before_batch is some(before) {
    every at, report in reports { report.is_narrowed((old reports)[at], before, @tally) }
  }

  before = @before_batch.take() else return
  update_needs(edit @needed, edit @needed_regions, before, @tally)
  for edit report in reports { report.keep_needs_between(before, @tally) }
}

// A proof can only call what edits nothing.
fn Club.under(take self, rules: Rules) -> Club {
  var club = self
  var reports = List<Report>()
  club.change_rules(rules)
  club.end_batch(edit reports)
  club
}

// Going back from the wrong rules gives the same logs, credits and regions, and every old need.
pub proof fn wrong_rules_lose_nothing(club: Club, wrong: Rules) {
  require club.before_batch is none
  claim if club.under(wrong).under(club.rules) returns back {
    back.logs == club.logs
      and back.tally == club.tally
      and (every slot, _ in club.needed { back.needed.has(slot) })
      and (every station: Slot {
        if club.wants(station) { back.wants(station) }
      })
      and every region in club.needed_regions { back.needed_regions.has(region) }
  }

  back = club.under(wrong).under(club.rules)
  score.one_tally(club.logs, club.rules, club.tally, back.logs, back.rules, back.tally)
}

// Only a change of rules can hide a need, and a report never sends anyone outside them.
pub proof fn what_counts_is_within_reach(club: Club) {
  claim every slot, _ in club.tally.credits { club.rules.allows_band_spec(slot.band) }
  claim every region in club.tally.regions { club.rules.can_count_spec(region) }
}

// The stations to go after under the rules in force, by their short calls. Where several needs are
// for one station, it has the contact that was lost last.
pub fn Club.wanted(self) -> Map<Slot, Entry> {
  claim every station: Slot { result.has(station) == @wants(station) }
  claim every station, shown in result {
    shown.contact.slot == station and any slot, lost in @needed {
      @rules.station(slot) == station
        and shown.contact.region == lost.contact.region
        and shown.log == lost.log
    }
  }

  var wanted = Map<Slot, Entry>()
  for slot, lost in @needed {
    station = @rules.station(slot)
    if not @rules.allows_band(slot.band) or @tally.credits.has(station) { continue }
    wanted[station] = Entry { ..lost, contact: Contact { ..lost.contact, slot: station } }
  }

  wanted
}

// It's on a listed band and has no credit there, and it's needed again under one of its calls.
pub spec fn Club.wants(self, station: Slot) -> Bool {
  @rules.allows_band_spec(station.band)
    and not @tally.credits.has(station)
    and any slot, _ in @needed { @rules.station(slot) == station }
}

// A lost credit is wanted by the name that it had, and nobody is sent after a call that could
// never have a credit of its own.
pub proof fn stations_go_by_short_calls(club: Club) {
  claim every slot, _ in club.tally.credits { club.rules.station(slot) == slot }
  claim every slot: Slot {
    if club.wants(slot) { club.rules.station(slot) == slot }
  }

  prove every call: Text {
    club.rules.short_call_spec(club.rules.short_call_spec(call)) == club.rules.short_call_spec(call)
  } by {
    short_calls_stay(club.rules, call)
  }
}

// Those that are struck out or excluded are among them.
pub fn Club.has_contacts_in(self, name: Text) -> Bool {
  @logs.get(name) is some(log) and not log.contacts.is_empty()
}

// Drops a log that has no contacts, and returns whether there was such a log.
pub fn Club.forget(edit self, name: Text) -> Bool {
  require not @has_contacts_in(name)
  claim not @logs.has(name) and result == (old @logs).has(name)
  claim every other: Text { other == name or @logs.get(other) == (old @logs).get(other) }
  claim if not result { identical(self, old self) }

  // No contact is lost, and so no credit or need changes.
  claim every each_name, log in old @logs { log.contacts.is_empty() or @logs.get(each_name) == log }
  claim identical(@tally, old @tally) and identical(@rules, old @rules)
  claim @has_same_past(old self)

  if not @logs.has(name) { return false }
  _ = @logs.swap_remove(name)
  true
}

// This is the only way that a contact is added, changed or withdrawn.
pub fn Club.offer(edit self, name: Text, found: Logbook, writer: Writer) -> Outcome {
  claim if result is :held(_) { identical(self, old self) } else { @logs.get(name) == found }
  claim if result is :unchanged { identical(self, old self) }
  claim every other: Text { other == name or @logs.get(other) == (old @logs).get(other) }

  // A new log or an append is always accepted.
  claim if result is :held(_) {
    (old @logs).get(name) is some(was) and not only_adds_spec(was, found)
  }

  // A file that's caught in mid-rewrite withdraws nothing.
  claim if (old @logs).get(name) is some(was) and looks_unfinished(was, found, writer) {
    @logs.get(name) is some(now) and only_adds_spec(was, now)
  }

  // However long its writer has been gone, a rewrite that keeps, corrects or deletes each line in
  // turn withdraws no contact that it has yet to write.
  claim if (old @logs).get(name) is some(was) and is_cut_rewrite(was.rows(), found.rows()) {
    adds_end_mark_spec(was, found) or @logs.get(name) is some(now) and only_adds_spec(was, now)
  }

  // Nor does it once its program has logged on, for as long as the log is shorter than it was.
  claim if (old @logs).get(name) is some(was) and is_logged_after_cut(was, found) {
    result is :held(_)
  }

  // A contact whose line has been broken isn't taken for a deleted or corrected one.
  claim if (old @logs).get(name) is some(was) and looks_damaged(was, found) { result is :held(_) }

  // The rules have no say in what's held.
  claim (result is :held(_))
    == ((old @logs).get(name) is some(was) and rewrites.judge(was, found, writer) is :hold(_))
  claim identical(@rules, old @rules)

  claim @has_same_past(old self)
  claim if result is :accepted(report) { report.announces(old @tally, @tally) }

  if @logs.get(name) is some(accepted) {
    if accepted == found { return :unchanged }
    if rewrites.judge(accepted, found, writer) is :hold(why) { return :held(why) }
  }

  previous = copy @logs.get(name)
  @logs[name] = found
  before = replace(edit @tally, score.count(@logs, @rules))
  report = Report.new(name, previous, found, @rules, before, @tally)
  if @before_batch is none { @before_batch = before }
  :accepted(report)
}

fn update_needs(
  edit needed: Map<Slot, Entry>,
  edit regions: Set<Multiplier>,
  before: Tally,
  after: Tally,
) {
  claim every slot: Slot {
    needed.has(slot)
      == (((old needed).has(slot) or before.credits.has(slot)) and not after.credits.has(slot))
  }

  claim every slot, lost in needed {
    (old needed).get(slot) == lost or before.credits.get(slot) == lost
  }

  claim every region: Multiplier {
    regions.has(region)
      == (((old regions).has(region) or before.regions.has(region))
        and not after.regions.has(region))
  }

  needed.retain((slot, _) => not after.credits.has(slot))
  for slot, credit in before.credits {
    if not after.credits.has(slot) { needed[slot] = credit }
  }

  regions = regions.union(before.regions).difference(after.regions)
}

// Nothing more has counted, and the needs are as they were.
pub spec fn Club.has_same_past(self, earlier: Club) -> Bool {
  identical(@counted(), earlier.counted())
    and identical(@needed, earlier.needed)
    and identical(@needed_regions, earlier.needed_regions)
}

// Whatever has ever counted still counts, or is kept as needed again. Nothing else is kept.
spec fn Club.remembers(self, earlier: Club) -> Bool {
  (every slot: Slot {
    @has_known(slot) == (earlier.has_known(slot) or @tally.credits.has(slot))
  })
    and every region: Multiplier {
      @has_known_region(region) == (earlier.has_known_region(region) or @tally.regions.has(region))
    }
}

spec fn Club.has_known(self, slot: Slot) -> Bool {
  @counted().credits.has(slot) or @needed.has(slot)
}

spec fn Club.has_known_region(self, region: Multiplier) -> Bool {
  @counted().regions.has(region) or @needed_regions.has(region)
}

// Striking out or excluding a contact costs the club nothing that another contact could be credited
// for.
pub proof fn nothing_worked_is_needed(club: Club) {
  require club.before_batch is none
  claim every _, log in club.logs {
    every contact in log.contacts {
      contact.is_struck
        or not club.rules.admits(contact)
        or club.tally.credits.has(club.rules.station(contact.slot))
          and not club.needed.has(club.rules.station(contact.slot))
    }
  }
}

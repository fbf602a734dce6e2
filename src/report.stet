// What one accepted version of a log did to the club's score, in words for the operators.
import printf
import ./changes { Change }
import ./contact { Contact, Slot }
import ./logbook { Logbook }
import ./rewrites
import ./rules { Multiplier, Rules }
import ./score { Entry, Tally }

pub type Effect =
  | duplicate(holder: Entry)
  | credit_passed(from: Entry, to: Entry)
  | needed_again(Slot)
  | new_region(Multiplier)
  | region_needed_again(Multiplier)

// A log's first version isn't listed contact by contact, since it may have thousands.
pub type Kind = first(contacts: Int) | appended | edited

pub data Report {
  log: Text,
  kind: Kind,
  changes: List<Change>,
  effects: List<Effect>,
  old_score: Int,
  new_score: Int,
}

pub fn Report.new(
  log: Str,
  was: Logbook?,
  now: Logbook,
  rules: Rules,
  before: Tally,
  after: Tally,
) -> Report {
  claim result.announces(before, after)

  var kind = Kind.first(now.contacts.size), edits = List<Change>()
  if was is some(earlier) {
    kind = if rewrites.only_adds(earlier, now) { :appended } else { :edited }
    edits = changes.between(earlier.contacts, now.contacts)
  }

  effects = duplicates(log, was?.contacts else [], now.contacts, edits, rules, after)
    + credit_effects(log, edits, rules, before, after)
    + region_effects(before, after)
  Report { log, kind, changes: edits, effects, old_score: before.score(), new_score: after.score() }
}

// It has both scores, and says that a station or a region is needed again just if it was lost.
pub spec fn Report.announces(self, before: Tally, after: Tally) -> Bool {
  @old_score == before.credits.size * before.regions.size
    and @new_score == after.credits.size * after.regions.size
    and (every slot: Slot {
      @effects.has(:needed_again(slot))
        == (before.credits.has(slot) and not after.credits.has(slot))
    })
    and every region: Multiplier {
      @effects.has(:region_needed_again(region))
        == (before.regions.has(region) and not after.regions.has(region))
    }
}

// Another change that was accepted with this one may have brought what it lost, or brought it back.
// These tallies are from before and after them all.
pub fn Report.keep_needs_between(edit self, before: Tally, after: Tally) {
  claim @is_narrowed(old self, before, after)

  @effects.retain(effect => match effect {
    :needed_again(slot) => before.credits.has(slot) and not after.credits.has(slot)
    :region_needed_again(region) => before.regions.has(region) and not after.regions.has(region)
    :duplicate(_) | :credit_passed(_, _) | :new_region(_) => true
  })
}

// It has just those of the other report's needs that counted before and don't after.
pub spec fn Report.is_narrowed(self, was: Report, before: Tally, after: Tally) -> Bool {
  (every slot: Slot {
    @effects.has(:needed_again(slot))
      == (was.effects.has(:needed_again(slot))
        and before.credits.has(slot)
        and not after.credits.has(slot))
  })
    and every region: Multiplier {
      @effects.has(:region_needed_again(region))
        == (was.effects.has(:region_needed_again(region))
          and before.regions.has(region)
          and not after.regions.has(region))
    }
}

fn duplicates(
  log: Str,
  earlier: [Contact],
  now: [Contact],
  edits: [Change],
  rules: Rules,
  after: Tally,
) -> List<Effect> {
  claim every effect in result { effect is :duplicate(_) }

  var effects = List<Effect>(), seen = Set.of(earlier)
  for change in edits {
    contact = match change {
      :added(fresh) | :corrected(_, fresh) => fresh
      :removed(_) => continue
    }

    if contact.is_struck or rules.exclusion(contact) is not none { continue }
    holder = after.credits[rules.station(contact.slot)]
    is_credited = holder.log == log and now[holder.position] == contact and not seen.has(contact)
    if not is_credited { effects.push(:duplicate(holder)) }
    seen.add(contact)
  }

  effects
}

fn credit_effects(
  log: Str,
  edits: [Change],
  rules: Rules,
  before: Tally,
  after: Tally,
) -> List<Effect> {
  claim every effect in result { effect is :credit_passed(_, _) | :needed_again(_) }
  claim every slot: Slot {
    result.has(:needed_again(slot)) == (before.credits.has(slot) and not after.credits.has(slot))
  }

  var corrections = Set<(Contact, Contact)>()
  for change in edits {
    if change is :corrected(from, to) {
      corrections.add((rules.as_counted(from), rules.as_counted(to)))
    }
  }

  var effects = List<Effect>()
  for slot, from in before.credits {
    to = after.credits.get(slot) else {
      effects.push(:needed_again(slot))
      continue
    }

    // A contact that has only moved to another line, or been corrected, keeps its credit.
    is_kept = from.log == to.log
      and (from.contact == to.contact
        or to.log == log and corrections.has((from.contact, to.contact)))
    if not is_kept { effects.push(:credit_passed(from, to)) }
  }

  effects
}

fn region_effects(before: Tally, after: Tally) -> List<Effect> {
  claim every effect in result { effect is :new_region(_) | :region_needed_again(_) }
  claim every region: Multiplier {
    result.has(:region_needed_again(region))
      == (before.regions.has(region) and not after.regions.has(region))
  }

  gained = after.regions.difference(before.regions).keys().sorted_by(region => region.name())
  lost = before.regions.difference(after.regions).keys().sorted_by(region => region.name())
  gained.map(region => Effect.new_region(region))
    + lost.map(region => Effect.region_needed_again(region))
}

// A change to a header, or half a line, is accepted but isn't worth printing.
pub fn Report.is_news(self) -> Bool {
  @kind is :first(_) or not @changes.is_empty() or not @effects.is_empty()
}

// A heading, and then a line for each change and each effect.
pub fn Report.to_text(self) -> Text {
  what = match @kind {
    :first(contacts) => "new log with {contacts.with_noun("contact")}"
    :appended => "appended"
    :edited => "edited"
  }

  gain = @new_score - @old_score
  sign = if gain >= 0 { "+" } else { "" }
  var text = "{@log}: {what}, score {@old_score} -> {@new_score} ({sign}{gain})"
  text = printf.replace_control_chars(text) + "\n"
  for line in @changes.map(change => change.describe())
      + @effects.map(effect => effect.describe()) {
    text.add("  {printf.replace_control_chars(line)}\n")
  }

  text
}

fn Effect.describe(self) -> Text {
  match self {
    :duplicate(holder) =>
      "duplicate: {holder.contact.slot.describe()} is credited to {place(holder)}"
    :credit_passed(from, to) =>
      "credit for {to.contact.slot.describe()} passes from {place(from)} to {place(to)}"
    :needed_again(slot) => "NEEDED AGAIN: {slot.describe()}"
    :new_region(region) => "new region {region.name()}"
    :region_needed_again(region) => "NEEDED AGAIN: region {region.name()}"
  }
}

fn place(entry: Entry) -> Text { "{entry.log} ({entry.contact.logged_time()})" }

// Which contact gets the credit for each station and band, and the score that follows from that.
import ./contact { Contact, Slot }
import ./logbook { Logbook }
import ./rules { Multiplier, Rules, same_station }

// Each operator's log, by its file's name.
pub type Logs = Map<Text, Logbook>

// A contact as it's counted, with its station's short call, and where it is: the name of its log,
// and its position among that log's contacts.
pub data Entry { log: Text, position: Size, contact: Contact }

pub data Tally { credits: Map<Slot, Entry>, regions: Set<Multiplier> }

// A point for each credited contact, multiplied by the number of regions among those contacts.
pub fn Tally.score(self) -> Int { @credits.size * @regions.size }

pub fn count(logs: Logs, rules: Rules) -> Tally {
  claim is_count_of(result, logs, rules)

  credits = award_credits(logs, rules)
  var regions = Set<Multiplier>()
  for _, credit in credits { regions.add(rules.multiplier(credit.contact)) }
  Tally { credits, regions }
}

fn award_credits(logs: Logs, rules: Rules) -> Map<Slot, Entry> {
  claim is_fair(result, logs, rules)

  var credits = Map<Slot, Entry>()
  for name, log in logs {
    for position, contact in log.contacts {
      invariant every at in 0..position {
        not rules.admits(log.contacts[at])
          or is_covered(credits, name, at, rules.as_counted(log.contacts[at]))
      }

      if contact.is_struck or rules.exclusion(contact) is not none { continue }
      entry = Entry { log: name, position, contact: rules.as_counted(contact) }
      slot = entry.contact.slot
      if credits.get(slot) is some(holder) and not entry.outranks(holder) { continue }
      credits[slot] = entry
    }
  }

  credits
}

// Nothing here depends on when a contact reached us, so a restart can't settle a tie another way.
fn Entry.outranks(self, other: Entry) -> Bool {
  if @contact.time != other.contact.time { return @contact.time < other.contact.time }
  if @log != other.log { return @log < other.log }
  @position < other.position
}

// The credits are fair, and the regions are exactly those of the credited contacts.
pub spec fn is_count_of(tally: Tally, logs: Logs, rules: Rules) -> Bool {
  is_fair(tally.credits, logs, rules)
    and (every _, credit in tally.credits { tally.regions.has(rules.multiplier(credit.contact)) })
    and every region in tally.regions {
      any _, credit in tally.credits { rules.multiplier(credit.contact) == region }
    }
}

// Every credit is for a contact that's in the logs, isn't struck out and is within the rules. For
// every such contact, its station's credit on that band has gone to it or to one that comes before
// it.
pub spec fn is_fair(credits: Map<Slot, Entry>, logs: Logs, rules: Rules) -> Bool {
  (every slot, credit in credits {
    credit.contact.slot == slot and is_eligible(credit, logs, rules)
  })
    and every name, log in logs {
      every position, contact in log.contacts {
        not rules.admits(contact) or is_covered(credits, name, position, rules.as_counted(contact))
      }
    }
}

spec fn is_eligible(entry: Entry, logs: Logs, rules: Rules) -> Bool {
  logs.get(entry.log) is some(log)
    and entry.position < log.contacts.size
    and rules.as_counted(log.contacts[entry.position]) == entry.contact
    and not entry.contact.is_struck
    and rules.admits(entry.contact)
}

spec fn is_covered(credits: Map<Slot, Entry>, log: Text, position: Int, contact: Contact) -> Bool {
  contact.is_struck
    or credits.get(contact.slot) is some(holder)
      and (holder.contact.time < contact.time
        or holder.contact.time == contact.time
          and (holder.log < log or holder.log == log and holder.position <= position))
}

// Whatever calls two credited lines were logged with, they aren't for one station on one band.
pub proof fn one_credit_for_each_station(logs: Logs, rules: Rules, credits: Map<Slot, Entry>) {
  require is_fair(credits, logs, rules)
  claim every slot, credit in credits {
    every other_slot, other in credits {
      a = logs[credit.log].contacts[credit.position].slot
      b = logs[other.log].contacts[other.position].slot
      if a.band == b.band and rules.short_call_spec(a.call) == rules.short_call_spec(b.call) {
        slot == other_slot
      }
    }
  }
}

// There's only one fair way to give out the credits, whatever order the logs were read in.
pub proof fn ties_have_one_outcome(
  logs: Logs,
  rules: Rules,
  a: Map<Slot, Entry>,
  b: Map<Slot, Entry>,
) {
  require is_fair(a, logs, rules), is_fair(b, logs, rules)
  claim every slot: Slot { a.get(slot) == b.get(slot) }
}

// So the same logs and rules have only one tally.
pub proof fn one_tally(
  logs: Logs,
  rules: Rules,
  a: Tally,
  same_logs: Logs,
  same_rules: Rules,
  b: Tally,
) {
  require logs == same_logs, rules == same_rules
  require is_count_of(a, logs, rules), is_count_of(b, same_logs, same_rules)
  claim a == b

  prove every contact: Contact { rules.admits(contact) == same_rules.admits(contact) }
  prove every contact: Contact { rules.as_counted(contact) == same_rules.as_counted(contact) } by {
    same_station(rules, same_rules, contact.slot.call)
  }

  ties_have_one_outcome(logs, rules, a.credits, b.credits)
  prove every region: Multiplier { a.regions.has(region) == b.regions.has(region) }
}

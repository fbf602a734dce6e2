// The terms that the claims about the club use, and its lemmas. None of this runs in the program.
part of club

// Every change that's been accepted has counted.
pub spec fn Club.is_between_batches(self) -> Bool { @batch.before is none }

// The last tally that has counted.
pub spec fn Club.counted(self) -> Tally { @batch.before else @tally }

// It's on a listed band and has no credit there, and it's needed again under one of its calls.
pub spec fn Club.shows_need_for(self, station: Slot) -> Bool {
  @rules.allows_band_spec(station.band)
    and not @tally.credits.has(station)
    and any slot, _ in @kept_needs { @rules.station(slot) == station }
}

// Nothing more has counted, and the needs are as they were.
pub spec fn Club.has_same_past(self, earlier: Club) -> Bool {
  identical(@counted(), earlier.counted())
    and identical(@kept_needs, earlier.kept_needs)
    and identical(@kept_region_needs, earlier.kept_region_needs)
}

// Whatever has ever counted still counts, or is kept as needed again. Nothing else is kept.
spec fn Club.remembers(self, earlier: Club) -> Bool {
  (every slot: Slot {
    @has_known(slot) == (earlier.has_known(slot) or @tally.credits.has(slot))
  })
    and every region: Multiplier {
      @has_known_region(region) == (earlier.has_known_region(region) or @tally.regions.has(region))
    }
}

spec fn Club.has_known(self, slot: Slot) -> Bool {
  @counted().credits.has(slot) or @kept_needs.has(slot)
}

spec fn Club.has_known_region(self, region: Multiplier) -> Bool {
  @counted().regions.has(region) or @kept_region_needs.has(region)
}

// Striking out or excluding a contact costs the club nothing that another contact could be credited
// for.
pub proof fn nothing_worked_is_needed(club: Club) {
  require club.is_between_batches()
  claim every _, log in club.logs {
    every contact in log.contacts {
      contact.is_struck
        or not club.rules.admits(contact)
        or club.tally.credits.has(club.rules.station(contact.slot))
          and not club.kept_needs.has(club.rules.station(contact.slot))
    }
  }
}

// Only a change of rules can hide a need, and a report never sends anyone outside them.
pub proof fn what_counts_is_within_reach(club: Club) {
  claim every slot, _ in club.tally.credits { club.rules.allows_band_spec(slot.band) }
  claim every region in club.tally.regions { club.rules.can_count_spec(region) }
}

// A lost credit is shown by the name that it had, and nobody is sent after a call that could
// never have a credit of its own.
pub proof fn stations_go_by_short_calls(club: Club) {
  claim every slot, _ in club.tally.credits { club.rules.station(slot) == slot }
  claim every slot: Slot {
    if club.shows_need_for(slot) { club.rules.station(slot) == slot }
  }

  prove every call: Text {
    club.rules.short_call_spec(club.rules.short_call_spec(call)) == club.rules.short_call_spec(call)
  } by {
    short_calls_stay(club.rules, call)
  }
}

// Going back from the wrong rules gives the same logs, credits and regions, and every old need.
pub proof fn wrong_rules_lose_nothing(club: Club, wrong: Rules) {
  require club.is_between_batches()
  claim if club.under(wrong).under(club.rules) returns back {
    back.logs == club.logs
      and back.tally == club.tally
      and (every slot, _ in club.kept_needs { back.kept_needs.has(slot) })
      and (every station: Slot {
        if club.shows_need_for(station) { back.shows_need_for(station) }
      })
      and every region in club.kept_region_needs { back.kept_region_needs.has(region) }
  }

  back = club.under(wrong).under(club.rules)
  score.one_tally(club.logs, club.rules, club.tally, back.logs, back.rules, back.tally)
}

// A proof can only call what edits nothing.
fn Club.under(take self, rules: Rules) -> Club {
  var club = self
  club.change_rules(rules)
  _ = club.end_batch()
  club
}

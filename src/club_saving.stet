// What's saved of the club, and how it's restored.
part of club

// The tally isn't saved, since it's counted again from the logs. The rules are, so that a restart
// under others can tell what used to count. These fields' names are part of the file's format.
pub data Saved {
  logs: Logs,
  needed: Map<Slot, Entry>,
  needed_regions: Set<Multiplier>,
  rules: Rules = Rules {},
}

pub Saved is Bytes { is_saved = true }

pub fn Club.to_saved(self) -> Saved {
  proved require @is_between_batches()
  claim @matches(result)

  Saved { logs: @logs, needed: @kept_needs, needed_regions: @kept_region_needs, rules: @rules }
}

// Returns none if the needs contradict the logs, as they never do in what we saved.
pub fn Club.restore(take saved: Saved) -> Club? {
  claim if result is some(club) { club.matches(old saved) }

  Saved { logs, needed, needed_regions, rules } = take saved
  tally = score.count(logs, rules)
  if needed.any((slot, lost) => tally.credits.has(slot) or lost.contact.slot != slot) {
    return none
  }

  if needed_regions.any(region => tally.regions.has(region)) { return none }
  Club { logs, rules, tally, kept_needs: needed, kept_region_needs: needed_regions }
}

pub spec fn Club.matches(self, saved: Saved) -> Bool {
  @is_between_batches()
    and @logs == saved.logs
    and @rules == saved.rules
    and @kept_needs == saved.needed
    and @kept_region_needs == saved.needed_regions
}

pub proof fn saved_reads_back(club: Club) {
  require club.is_between_batches()
  claim if bytes.encode(club.to_saved()) returns file
      and bytes.try_decode<Saved>(file) returns read_back {
    read_back is some(saved) and club.matches(saved)
  }
}

// What's saved can always be restored, and gives the same logs, rules, needs, credits and regions.
pub proof fn restart_changes_nothing(club: Club, saved: Saved) {
  require club.matches(saved)
  claim Club.restore(saved) is some(restored)
    and restored.logs == club.logs
    and restored.rules == club.rules
    and restored.kept_needs == club.kept_needs
    and restored.kept_region_needs == club.kept_region_needs
    and restored.tally == club.tally

  score.one_tally(
    club.logs,
    club.rules,
    club.tally,
    saved.logs,
    saved.rules,
    score.count(saved.logs, saved.rules),
  )

  prove every slot, lost in saved.needed {
    not club.tally.credits.has(slot) and lost.contact.slot == slot
  }

  prove every region in saved.needed_regions { not club.tally.regions.has(region) }
}

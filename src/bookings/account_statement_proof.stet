// What the steps of building a statement tell each other, so that the whole can be proved. None of
// this is ever run.
part of account

spec fn Account.all_stand(self, parts: [Release]) -> Bool {
  every part in parts {
    any release in @releases { is_part_of(part, release, @pull_outs) }
  }
}

spec fn Account.has_every_standing_minute(self, parts: [Release]) -> Bool {
  every release in @releases {
    every minute: Int {
      if stands_at(release, minute, @pull_outs) {
        any part in parts { part.span.has(minute) and part.notice == release.notice }
      }
    }
  }
}

spec fn Account.has_filled_time(self, releases: [Release], entries: [Entry]) -> Bool {
  every release in releases {
    every job in @other_work {
      if release.span.shared_with(job) is some(both) {
        any entry in entries { entry.span == both and entry.use is :filled }
      }
    }
  }
}

spec fn Account.beats_all(self, entry: Entry, candidates: [Entry]) -> Bool {
  every candidate in candidates {
    if candidate.span.overlaps(entry.span) { @priority(entry) <= @priority(candidate) }
  }
}

// Any other work in a fee's minutes would have had a stronger candidate.
proof fn filled_time_has_no_fee(
  account: Account,
  releases: [Release],
  candidates: [Entry],
  fee: Entry,
) {
  require account.has_every_standing_minute(releases), account.has_filled_time(releases, candidates)
  require account.supports(fee), account.beats_all(fee, candidates)
  claim if fee.use is :released(_) {
    every job in account.other_work { not job.overlaps(fee.span) }
  }
}

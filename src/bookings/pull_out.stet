// Work that an interpreter withdrew from or didn't come to, and the fees that they lose by it.
import ./call_out { Release }
import ./span { Minute, Span }

// `span` is the work that they were booked for, without the rest of its call-out.
pub data PullOut { session: Text, span: Span, told: Minute }

// Whether the release has this minute, and it isn't lost to a pull-out that was told then or later.
pub spec fn stands_at(release: Release, minute: Int, pull_outs: [PullOut]) -> Bool {
  release.span.has(minute) and every pull_out in pull_outs {
    pull_out.told < release.told or not pull_out.span.has(minute)
  }
}

// Whether that's so for every minute of the span.
pub spec fn stands_for(release: Release, span: Span, pull_outs: [PullOut]) -> Bool {
  release.span.contains(span) and every pull_out in pull_outs {
    pull_out.told < release.told or not pull_out.span.overlaps(span)
  }
}

pub spec fn is_part_of(part: Release, release: Release, pull_outs: [PullOut]) -> Bool {
  part.session == release.session
    and part.notice == release.notice
    and stands_for(release, part.span, pull_outs)
}

// Returns the parts of a release that aren't lost to a pull-out. Each keeps the notice of the
// whole.
pub fn standing_parts(release: Release, pull_outs: [PullOut]) -> List<Release> {
  claim every part in result { is_part_of(part, release, pull_outs) }
  claim every minute: Int {
    if stands_at(release, minute, pull_outs) {
      any part in result { part.span.has(minute) }
    }
  }

  var spans: List<Span> = [release.span]
  for index, pull_out in pull_outs {
    invariant every span in spans { stands_for(release, span, pull_outs[..index]) }
    invariant every minute: Int {
      if stands_at(release, minute, pull_outs) {
        any span in spans { span.has(minute) }
      }
    }

    if pull_out.span.overlaps(release.span) and release.told <= pull_out.told {
      spans = spans.flat_map(span => span.without(pull_out.span))
    }
  }

  spans.map(span => Release { ..release, span })
}

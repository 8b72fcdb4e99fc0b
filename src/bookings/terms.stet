// What an interpreter charges.
import ./span { Minutes, Span, last_minute }

pub type Pounds = Decimal(2)

// The upper limit keeps a fee for the whole calendar within an Int.
pub type Price = Pounds where 0 <= it <= 100_000

pub type Percent = Int where 0 <= it <= 100

pub type BlockMinutes = Int where 1 <= it <= 1440

// With less notice than `under`, this share of the fee is still owed.
pub data NoticeBand { under: Minutes, percent: Percent }

pub data Terms {
  hourly_rate: Price,
  notice: List<NoticeBand>,  // in any order
  minimum_call_out: Minutes = 0,
  travel: Price = 0,           // for each session
  travel_notice: Minutes = 0,  // With less notice than this, a wasted trip is still paid for.
  billing_block: BlockMinutes = 1,
}

// Returns the length of the work in minutes, once it's rounded up to whole blocks.
pub fn Terms.in_whole_blocks(self, work: Span) -> Int {
  claim result % @billing_block == 0
  claim work.minutes() <= result < work.minutes() + @billing_block

  work.minutes().round_up(@billing_block)
}

// Whether the work is paid by the block. Otherwise the minimum call-out applies.
pub fn Terms.bills_in_blocks(self, work: Span) -> Bool {
  claim result == (@in_whole_blocks(work) > @minimum_call_out)

  @in_whole_blocks(work) > @minimum_call_out
}

pub fn Terms.call_out_minutes(self, work: Span) -> Int {
  claim result == max(@in_whole_blocks(work), @minimum_call_out)

  max(@in_whole_blocks(work), @minimum_call_out)
}

// Whether the call-out fits in the calendar. Only some 8,000 years of work can be rounded past it.
pub fn Terms.can_bill(self, work: Span) -> Bool { @in_whole_blocks(work) <= last_minute }

// Returns the share of the fee that's owed for time that was released with this much notice.
pub fn Terms.fee_percent(self, notice: Minutes) -> Percent {
  claim every band in @notice {
    if notice < band.under { band.percent <= result }
  }

  claim result == 0 or any band in @notice { notice < band.under and band.percent == result }

  var percent: Percent = 0
  for band in @notice {
    if notice < band.under { percent = max(percent, band.percent) }
  }

  percent
}

pub proof fn more_notice_never_costs_more(terms: Terms, shorter: Minutes, longer: Minutes) {
  require shorter <= longer
  claim terms.fee_percent(longer) <= terms.fee_percent(shorter)
}

// Whether a band never has a higher percentage than one that's as short or shorter.
pub spec fn Terms.has_falling_bands(self) -> Bool {
  every near in @notice {
    every far in @notice { far.under < near.under or far.percent <= near.percent }
  }
}

// On the terms that a diary accepts, the highest band that fits is also the shortest.
pub proof fn the_shortest_band_applies(terms: Terms, band: NoticeBand, notice: Minutes) {
  require terms.has_falling_bands(), terms.notice.has(band), notice < band.under
  require every other in terms.notice { other.under <= notice or band.under <= other.under }
  claim terms.fee_percent(notice) == band.percent
}

// Terms that charge less for shorter notice must have been mistyped, since a band would be ignored.
pub fn Terms.has_conflicting_bands(self) -> Bool {
  claim result == not @has_falling_bands()

  @notice.any(near => @notice.any(far => near.under <= far.under and near.percent < far.percent))
}

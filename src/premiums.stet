// Works out every premium that a person's changes earn, before the highest is chosen.
import zone
import ./awards { Award, Premium, offer }
import ./calendar
import ./changes { Change }
import ./edits { Edit }
import ./guarantee
import ./input { Agreement, Band, Night, Percent, Person }
import ./minutes { MinuteSet, Span }
import ./promises
import ./rest

// Every band applies to a change that was published after its shift began.
fn applies(band: Band, notice: Duration) -> Bool { notice < band.under.duration() }

// Only a change in one of the bands earns any premium.
pub fn is_short_notice(bands: [Band], notice: Duration) -> Bool {
  bands.any(band => applies(band, notice))
}

pub spec fn is_for_changed_minutes(award: Award, unrequested: [Change]) -> Bool {
  award.change < unrequested.size and every minute: Int {
    if award.minutes.has(minute) { unrequested[award.change].has(minute) }
  }
}

// Says that each band pays for a change's new minutes, and for those of a cancellation.
pub spec fn pay_for_notice(found: [Award], change: Change, bands: [Band]) -> Bool {
  every band in bands {
    every minute: Int {
      if promises.is_under(band, change.published, minute) {
        (if change.gained.has(minute) and min(band.moved, band.added) > 0 {
          offer(found, minute, min(band.moved, band.added))
        })
          and if change.is_cancellation() and change.lost.has(minute) and band.canceled > 0 {
            offer(found, minute, band.canceled)
          }
      }
    }
  }
}

spec fn is_in_a_band(change: Change, bands: [Band]) -> Bool {
  any band in bands {
    any minute: Int {
      change.has(minute) and promises.is_under(band, change.published, minute)
    }
  }
}

// Returns the awards in order of version. They may overlap. `posted` is the person's minutes in the
// first version.
pub fn earned(
  person: Person,
  posted: MinuteSet,
  published: [Edit],
  unrequested: [Change],
  agreement: Agreement,
  time_zone: zone.Zone,
) -> List<Award> {
  claim every award in result { is_for_changed_minutes(award, unrequested) }
  claim every change in unrequested { pay_for_notice(result, change, agreement.notice_bands) }

  var awards = List<Award>(), rostered = posted, ledger = guarantee.Ledger.new()
  guarantee_terms = agreement.guarantee.map(
    rule => guarantee.Terms.of(rule, person, published, unrequested, time_zone)
  )
  all_steps = steps(published, unrequested, agreement.notice_bands)
  for count, step in all_steps {
    invariant every done in 0..count {
      every at in all_steps[done].positions {
        at < unrequested.size and pay_for_notice(awards, unrequested[at], agreement.notice_bands)
      }
    }

    // The edits that earn nothing count as made first, so that nothing they cause is paid for.
    before = rostered.without(step.unpaid_lost).union(step.unpaid_gained)
    made = step.positions.map(at => unrequested[at])
    rostered = before
    for change in made {
      rostered = rostered.without(change.lost).union(change.gained)
    }

    awards.append(step.for_notice(made, agreement.notice_bands))

    if agreement.rest is some(rule) {
      found = rest.lost(made, before, rostered, rule.minimum.minutes)
      awards.append(step.awards(:lost_rest, rule.percent, found))
    }

    if agreement.night is some(rule) {
      found = made.map(change => lost_nights(change, rule, time_zone))
      awards.append(step.awards(:lost_night, rule.percent, found))
    }

    if guarantee_terms is some(terms) {
      awards.append(ledger.make_up(unrequested, step.version, step.positions, rostered, terms))
    }
  }

  awards.filter(award => award.percent > 0)
}

// What one version did to the person's roster.
type Step {
  version: Size,
  positions: List<Size> = [],  // Those of its short-notice changes.
  unpaid_gained: MinuteSet = MinuteSet.new(),
  unpaid_lost: MinuteSet = MinuteSet.new(),
}

// Returns a Step for each version that changed the person's roster, in order.
fn steps(published: [Edit], unrequested: [Change], bands: [Band]) -> List<Step> {
  claim every at, change in unrequested {
    if is_in_a_band(change, bands) {
      any step in result { step.positions.has(at) }
    }
  }

  var by_version = Map<Size, Step>()
  for found in published {
    edit step = by_version.get_or_insert(found.version, Step { version: found.version })
    if found.is_requested { step.add_unpaid(found.gained, found.lost) }
  }

  for at, change in unrequested {
    invariant every done in 0..at {
      if is_in_a_band(unrequested[done], bands) {
        by_version.get(unrequested[done].version) is some(found) and found.positions.has(done)
      }
    }

    edit step = by_version.get(change.version) else panic("a change has an edit in its version")
    if is_short_notice(bands, change.notice()) {
      step.positions.push(at)
    } else {
      step.add_unpaid(change.gained, change.lost)
    }
  }

  by_version.values()
}

fn Step.add_unpaid(edit self, gained: MinuteSet, lost: MinuteSet) {
  @unpaid_gained.add(gained)
  @unpaid_lost.add(lost)
}

// `found` has the minutes for each of the step's changes.
fn Step.awards(self, premium: Premium, percent: Percent, found: [MinuteSet]) -> List<Award> {
  List.filled_by(found.size, at => Award {
    change: @positions[at],
    premium,
    percent,
    minutes: found[at],
  })
}

// Returns how many of each change's lost minutes weren't replaced, or if it's negative, how many of
// its gained minutes replace none.
//
// When a run of days become nights, each night overlaps the next day's handover, so the first move
// loses more minutes than it gains and the last gains more, though no shift's length changed. So
// this goes by the shifts' lengths, as long as those account for all of the changed minutes.
fn shortenings(made: [Change]) -> List<Int> {
  claim result.size == made.size and every at, change in made {
    if change.is_cancellation() { result[at] >= minutes.length_of(change.lost.spans) }
  }

  prove every change in made {
    if change.before is some(shift) and change.lost.is_inside(shift) {
      minutes.length_of(change.lost.spans) <= shift.end - shift.start
    }
  } by {
    if change.before is some(shift) { minutes.fits_inside(change.lost, shift) }
  }

  by_minutes = made.map(change => change.lost.count() - change.gained.count())
  by_lengths = made.map(change => length_of(change.before) - length_of(change.after))
  for at, change in made {
    if not -change.gained.count() <= by_lengths[at] <= change.lost.count() { return by_minutes }
  }

  if by_lengths.sum() == by_minutes.sum() { by_lengths } else { by_minutes }
}

fn length_of(shift: Span?) -> Int { (shift else return 0).length() }

// `made` has the step's changes.
fn Step.for_notice(self, made: [Change], bands: [Band]) -> List<Award> {
  claim every award in result {
    any at in 0..made.size {
      @positions.get(at) == award.change and is_part_of(award, made[at])
    }
  }

  claim every change in made { pay_for_notice(result, change, bands) }

  var awards = List<Award>()
  for at, shortened_by in shortenings(made) {
    awards.append(for_notice(@positions[at], made[at], shortened_by, bands))
  }

  awards
}

spec fn is_part_of(award: Award, change: Change) -> Bool {
  award.minutes.is_within(change.gained) or award.minutes.is_within(change.lost)
}

// A move is paid on its new minutes, and not on those that they replace. If the shift also got
// shorter or longer, the difference is canceled or added, and is taken from the end.
fn for_notice(at: Size, change: Change, shortened_by: Int, bands: [Band]) -> List<Award> {
  proved require if change.is_cancellation() {
    shortened_by >= minutes.length_of(change.lost.spans)
  }

  claim every award in result { award.change == at and is_part_of(award, change) }
  claim pay_for_notice(result, change, bands)

  canceled = change.lost.last_minutes(shortened_by)
  added = change.gained.last_minutes(-shortened_by)
  moved = change.gained.without(added)
  notice = change.notice()
  bands.filter(band => applies(band, notice)).flat_map(band => [
    Award { change: at, premium: :moved, percent: band.moved, minutes: moved },
    Award { change: at, premium: :canceled, percent: band.canceled, minutes: canceled },
    Award { change: at, premium: :added, percent: band.added, minutes: added },
  ])
}

// Returns the night minutes that a change took away, less as many as it gave.
fn lost_nights(change: Change, night: Night, time_zone: zone.Zone) -> MinuteSet {
  claim result.is_within(change.lost)

  lost = calendar.nights(change.lost, night, time_zone)
  gained = calendar.nights(change.gained, night, time_zone)
  lost.last_minutes(lost.count() - gained.count())
}

// Works out every premium that a person's changes earn, before the highest is chosen.
import zone
import ./awards { Award, Premium, offer }
import ./calendar
import ./changes { Change }
import ./edits { Edit, minutes_of }
import ./guarantee
import ./input { Agreement, Band, Night, Percent, Person }
import ./losses { Loss }
import ./minutes { MinuteSet, Span }
import ./notice_bands { applies }
import ./promises
import ./rest
import ./timelines { Revision, Timeline, are_short_notice }

pub spec fn is_for_changed_minutes(award: Award, unrequested: [Change]) -> Bool {
  award.change < unrequested.size and every minute: Int {
    if award.minutes.has(minute) { unrequested[award.change].has(minute) }
  }
}

pub spec fn is_agreed(award: Award, unrequested: [Change], agreement: Agreement) -> Bool {
  award.change < unrequested.size
    and promises.is_agreed(
      award.premium,
      award.percent,
      unrequested[award.change].notice_minutes(),
      agreement,
    )
}

// Says that each band pays for a change's new minutes, and for those of a cancellation.
pub spec fn pay_for_notice(found: [Award], change: Change, bands: [Band]) -> Bool {
  every band in bands {
    every minute: Int {
      if promises.is_under(band, change.published, minute) {
        (if change.gained.has(minute) and min(band.moved, band.added) > 0 {
          offer(found, minute, min(band.moved, band.added))
        })
          and if change.is_cancellation() and change.lost.has(minute) and band.canceled > 0 {
            offer(found, minute, band.canceled)
          }
      }
    }
  }
}

// Returns the awards in order of version. They may overlap. `posted` is the person's minutes in the
// first version.
pub fn earned(
  person: Person,
  posted: MinuteSet,
  all_edits: [Edit],
  unrequested: [Change],
  agreement: Agreement,
  time_zone: zone.Zone,
) -> List<Award> {
  claim every award in result { is_for_changed_minutes(award, unrequested) }
  claim every award in result { is_agreed(award, unrequested, agreement) }
  claim every change in unrequested { pay_for_notice(result, change, agreement.notice_bands) }

  timeline = Timeline.of(posted, all_edits, unrequested, agreement.notice_bands)
  var awards = List<Award>(), ledger = guarantee.Ledger.new()
  guarantee_terms = agreement.guarantee.map(
    rule => guarantee.Terms.of(rule, person, timeline, agreement.notice_bands, time_zone)
  )
  lost_rest = agreement.rest.map(rule => {
    window = agreement.correction_window.duration()
    rest.lost(timeline, window, rule.minimum.minutes)
  })

  for version, revision in timeline.revisions {
    invariant every award in awards { is_agreed(award, unrequested, agreement) }
    invariant are_short_notice(ledger.positions, unrequested, agreement.notice_bands)
    invariant every done in 0..version {
      every at in timeline.revisions[done].paid {
        at < unrequested.size and pay_for_notice(awards, unrequested[at], agreement.notice_bands)
      }
    }

    if revision.paid.is_empty() { continue }
    made = revision.paid.map(at => unrequested[at])
    rostered = timeline.lasting[version]
    cluster_of = losses.clusters(made + revision.unpaid, rostered)
    awards.append(notice_awards(revision, made, cluster_of, agreement.notice_bands))

    if agreement.rest is some(rule) and lost_rest is some(found) {
      awards.append(
        awards_for(revision.paid, :lost_rest, rule.percent, revision.paid.map(at => found[at]))
      )
    }

    if agreement.night is some(rule) {
      found = lost_nights(made, revision.unpaid, cluster_of, rule, time_zone)
      awards.append(awards_for(revision.paid, :lost_night, rule.percent, found))
    }

    if guarantee_terms is some(terms) { awards.append(ledger.make_up(timeline, version, terms)) }
  }

  awards.filter(award => award.percent > 0)
}

// `found` has the minutes for each of the changes at `positions`.
fn awards_for(
  positions: [Size],
  premium: Premium,
  percent: Percent,
  found: [MinuteSet],
) -> List<Award> {
  List.filled_by(found.size, at => Award {
    change: positions[at],
    premium,
    percent,
    minutes: found[at],
  })
}

// Returns how many of each change's lost minutes weren't replaced, or if it's negative, how many of
// its gained minutes replace none.
fn shortenings(made: [Change], unpaid: [Change], cluster_of: [Size]) -> List<Int> {
  claim result.size == made.size and every at, change in made {
    if change.is_cancellation() { result[at] >= minutes.length_of(change.lost.spans) }
  }

  prove every change in made {
    if change.before is some(shift) and change.lost.is_inside(shift) {
      minutes.length_of(change.lost.spans) <= shift.end - shift.start
    }
  } by {
    if change.before is some(shift) { minutes.fits_inside(change.lost, shift) }
  }

  counts = (made + unpaid).map(change => Loss {
    by_shifts: length_of(change.before) - length_of(change.after),
    lost: change.lost.count(),
    gained: change.gained.count(),
  })

  losses.net(counts, cluster_of, made.size)
}

fn length_of(shift: Span?) -> Int { (shift else return 0).length() }

// `made` has the revision's changes.
fn notice_awards(
  revision: Revision,
  made: [Change],
  cluster_of: [Size],
  bands: [Band],
) -> List<Award> {
  claim every award in result {
    any at in 0..made.size {
      revision.paid.get(at) == award.change
        and is_part_of(award, made[at])
        and is_from_a_band(award, made[at], bands)
    }
  }

  claim every change in made { pay_for_notice(result, change, bands) }

  var awards = List<Award>()
  unreplaced = shortenings(made, [], cluster_of)
  for at, shortened_by in shortenings(made, revision.unpaid, cluster_of) {
    awards.append(for_notice(revision.paid[at], made[at], shortened_by, unreplaced[at], bands))
  }

  awards
}

spec fn is_from_a_band(award: Award, change: Change, bands: [Band]) -> Bool {
  any band in bands {
    change.notice_minutes() < band.under.minutes and match award.premium {
      :moved => award.percent == band.moved
      :canceled => award.percent == band.canceled
      :added => award.percent == band.added
      else => false
    }
  }
}

spec fn is_part_of(award: Award, change: Change) -> Bool {
  every minute: Int {
    if award.minutes.has(minute) { change.has(minute) }
  }
}

// A move is paid on its new minutes, and not on those that they replace. If the shift also got
// shorter or longer, the difference is canceled or added, and is taken from the end.
//
// A move onto minutes that an unpaid edit freed has too few new ones. So it's also paid on the
// `unreplaced` old ones, which no paid change makes up for.
fn for_notice(
  at: Size,
  change: Change,
  shortened_by: Int,
  unreplaced: Int,
  bands: [Band],
) -> List<Award> {
  proved require if change.is_cancellation() {
    shortened_by >= minutes.length_of(change.lost.spans)
  }

  claim every award in result { award.change == at and is_part_of(award, change) }
  claim every award in result { is_from_a_band(award, change, bands) }
  claim pay_for_notice(result, change, bands)

  canceled = change.lost.last_minutes(shortened_by)
  added = change.gained.last_minutes(-shortened_by)
  moved = change.gained.without(added).union(change.lost.last_minutes(unreplaced).without(canceled))
  notice = change.notice()
  bands.filter(band => applies(band, notice)).flat_map(band => [
    Award { change: at, premium: :moved, percent: band.moved, minutes: moved },
    Award { change: at, premium: :canceled, percent: band.canceled, minutes: canceled },
    Award { change: at, premium: :added, percent: band.added, minutes: added },
  ])
}

// Returns the night minutes that each change took away, less as many as it gave.
fn lost_nights(
  made: [Change],
  unpaid: [Change],
  cluster_of: [Size],
  night: Night,
  time_zone: zone.Zone,
) -> List<MinuteSet> {
  claim result.size == made.size and every at, part in result { part.is_within(made[at].lost) }

  counts = (made + unpaid).map(change => night_loss(change, night, time_zone))
  fewer = losses.net(counts, cluster_of, made.size)
  List.filled_by(
    made.size,
    at => calendar.nights(made[at].lost, night, time_zone).last_minutes(fewer[at]),
  )
}

fn night_loss(change: Change, night: Night, time_zone: zone.Zone) -> Loss {
  before = calendar.nights(minutes_of(change.before), night, time_zone)
  after = calendar.nights(minutes_of(change.after), night, time_zone)
  Loss {
    by_shifts: before.count() - after.count(),
    lost: calendar.nights(change.lost, night, time_zone).count(),
    gained: calendar.nights(change.gained, night, time_zone).count(),
  }
}

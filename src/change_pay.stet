// The library's entry point. It reads no file and no clock, so the same input always gives the same
// statement.
part pay_runs, lemmas/change_pay, lemmas/pay_runs

import zone
import ./awards { Award, Money, Piece }
import ./changes { Change }
import ./clock_times { moment_of }
import ./corrections
import ./cutoffs
import ./edits { Edit }
import ./findings { Findings }
import ./holds { Division }
import ./input { Agreement, Input, Invalid, Person, Version }
import ./minutes { MinuteSet, Span }
import ./notice_bands { is_short_notice }
import ./promises { View, is_paid_at }
import ./rates { Rates }
import ./rosters { Roster }
import ./statement { Compensation, Interval, Kind, Outcome, Payment, Statement }
import ./top_ups

spec fn is_well_formed(owed: Compensation, person: Person) -> Bool {
  owed.person == person.id
    and (every at, found in owed.edits { found.number == at + 1 })
    and promises.pays_no_request(owed)
    and promises.pay_each_minute_once(owed.payments)
    and (every payment in owed.payments { payment.percent_paid is none })
    and owed.total.units == owed.payments.sum(payment => payment.amount.units)
}

spec fn follows_from(owed: Compensation, given: Input, time_zone: zone.Zone) -> Bool {
  view = View { id: owed.person, time_zone }
  view.has_true_edits(owed, given.versions)
    and view.pays_only_changes(owed, given.versions)
    and view.pays_new_minutes(owed, given)
    and view.pays_cancellations(owed, given)
}

// Says that each minute is paid at the highest premium that was found for it, and no other is paid.
spec fn pay_the_highest(payments: [Payment], earned: [Award], unrequested: [Change]) -> Bool {
  (every award in earned {
    every minute: Int {
      if award.minutes.has(minute) { promises.pay_at_least(payments, minute, award.percent) }
    }
  }) and every payment in payments { is_earned(payment, earned, unrequested) }
}

spec fn is_earned(payment: Payment, earned: [Award], unrequested: [Change]) -> Bool {
  any award in earned {
    is_for(payment, award, unrequested) and every minute: Int {
      if is_paid_at(payment, minute) { award.minutes.has(minute) }
    }
  }
}

// Works out what everyone is owed for the whole history of a roster.
pub fn calculate(given: Input) -> Statement fails Invalid {
  claim if succeeds {
    result.people.size == given.staff.size
      and every at, owed in result.people { is_well_formed(owed, given.staff[at]) }
  }

  claim if succeeds {
    every owed in result.people { promises.are_agreed(owed.payments, given.agreement) }
  }

  claim if succeeds {
    result.total.units == result.people.sum(owed => owed.total.units)
  }

  claim if succeeds and input.load_zone(given.agreement.time_zone) returns hospital_zone {
    every owed in result.people { follows_from(owed, given, hospital_zone) }
  }

  claim if succeeds and input.load_zone(given.agreement.time_zone) returns hospital_zone {
    every at, owed in result.people {
      promises.are_priced(owed.payments, given.staff[at], hospital_zone)
    }
  }

  claim if succeeds and input.load_zone(given.agreement.time_zone) returns hospital_zone {
    promises.has_no_long_shift(given, hospital_zone)
  }

  claim if succeeds
      and input.load_zone(given.agreement.time_zone) returns hospital_zone
      and rosters.read_all(given, hospital_zone) returns versions {
    every at, owed in result.people {
      if findings.of_person(given, hospital_zone, versions, at) returns found {
        pay_the_highest(owed.payments, found.earned, found.unrequested)
      }
    }
  }

  time_zone = input.load_zone(given.agreement.time_zone)
  history = rosters.read_all(given, time_zone)
  rates.check_changes(given.staff, time_zone)
  _ = cutoffs.read_all(given.pay_runs, time_zone)
  var people = List<Compensation>(), total: Money = 0
  for at in 0..given.staff.size {
    too_large = Invalid { place: "staff[{at}]", problem: :too_large }
    owed = compensate(given, time_zone, history, at) else fail too_large
    total = total.checked_add(owed.total) else fail too_large
    people.push(owed)
  }

  Statement { time_zone: given.agreement.time_zone, total, people }
}

// Returns none if the amounts are too large to work out.
fn compensate(given: Input, time_zone: zone.Zone, history: [Roster], at: Size) -> Compensation? {
  proved require rosters.are_in_order(history)
  proved require at < given.staff.size
    and rosters.match_versions(history, given.versions, at, View {
      id: given.staff[at].id,
      time_zone,
    })

  claim if result is some(owed) { is_well_formed(owed, given.staff[at]) }
  claim if result is some(owed) { promises.are_agreed(owed.payments, given.agreement) }
  claim if result is some(owed) { follows_from(owed, given, time_zone) }
  claim if result is some(owed) {
    promises.are_priced(owed.payments, given.staff[at], time_zone)
  }

  claim if result is some(owed)
      and findings.of_person(given, time_zone, history, at) returns found {
    pay_the_highest(owed.payments, found.earned, found.unrequested)
  }

  person = given.staff[at]
  Findings { all_edits, unrequested, earned } = findings.of_person(given, time_zone, history, at)
  payments = try settle(earned, unrequested, person, time_zone)
  outcomes = outcomes_of(all_edits, unrequested, payments, given.agreement.notice_bands)
  shown = show(all_edits, outcomes, given.versions)

  spec view = View { id: person.id, time_zone }
  prove every index, found in all_edits {
    1 <= found.version < given.versions.size
      and view.is_edit(
        shown[index],
        given.versions[found.version - 1],
        given.versions[found.version],
      )
      and every minute: Int {
        if found.has(minute) { view.is_changed_by(minute, shown[index], given.versions) }
      }
  } by {
    is_shown_truly(shown[index], found, history, given.versions, at, view)
  }

  prove every payment in payments {
    every minute: Int {
      if is_paid_at(payment, minute) { names_an_edit_of(payment, minute, all_edits) }
    }
  }

  total = payments.sum(payment => payment.amount)
  Compensation { person: person.id, total, edits: shown, payments }
}

spec fn is_same(shown: Interval?, shift: Span?) -> Bool {
  span = shift else return shown is none
  shown is some(times)
    and times.start.seconds() == span.start * 60
    and times.end.seconds() == span.end * 60
}

spec fn shows(shown: statement.Edit, found: Edit, versions: [Version]) -> Bool {
  found.version < versions.size
    and shown.version == versions[found.version].id
    and is_same(shown.before, found.before)
    and is_same(shown.after, found.after)
    and shown.requested_by == found.requested_by
}

fn show(all_edits: [Edit], outcomes: [Outcome], versions: [Version]) -> List<statement.Edit> {
  claim result.size == all_edits.size and every at, found in all_edits {
    result[at].number == at + 1
      and result[at].outcome == outcomes[at]
      and shows(result[at], found, versions)
  }

  List.filled_by(all_edits.size, index => statement.Edit {
    number: index + 1,
    version: versions[all_edits[index].version].id,
    kind: kind_of(all_edits[index]),
    before: all_edits[index].before.map(interval_of),
    after: all_edits[index].after.map(interval_of),
    requested_by: all_edits[index].requested_by,
    outcome: outcomes[index],
  })
}

spec fn is_for(payment: Payment, award: Award, unrequested: [Change]) -> Bool {
  award.change < unrequested.size
    and payment.edits == unrequested[award.change].edits.map(index => index + 1)
    and payment.notice_minutes == unrequested[award.change].notice_minutes()
    and payment.premium == award.premium
    and payment.percent == award.percent
}

fn settle(
  earned: [Award],
  unrequested: [Change],
  person: Person,
  time_zone: zone.Zone,
) -> List<Payment>? {
  claim if result is some(payments) {
    pay_the_highest(payments, earned, unrequested)
      and promises.pay_each_minute_once(payments)
      and promises.are_priced(payments, person, time_zone)
      and every payment in payments { payment.percent_paid is none }
  }

  in_force = Rates.of(person, time_zone)
  pieces = pieces_of(earned, in_force)
  amounts = try awards.price(pieces)
  payments = itemize(pieces, amounts, unrequested)
  proof priced_as_pieces(payments, pieces, amounts, unrequested, in_force, person, time_zone, none)
  payments
}

// Returns what's to be paid, in the order of the payments.
fn pieces_of(earned: [Award], in_force: Rates) -> List<Piece> {
  claim awards.are_apart(result)
  claim every piece in result {
    in_force.fit(piece)
      and piece.percent_paid is none
      and any award in earned { awards.is_part_of(piece.award, award) }
  }

  claim every award in earned {
    every minute: Int {
      if award.minutes.has(minute) {
        any piece in result { piece.has(minute) and piece.award.percent >= award.percent }
      }
    }
  }

  kept = awards.keep_highest(earned).sorted_by(award => award.change)
  var pieces = List<Piece>()
  for at, award in kept {
    invariant every piece in pieces {
      in_force.fit(piece)
        and piece.percent_paid is none
        and any done in 0..at { awards.is_part_of(piece.award, kept[done]) }
    }

    invariant every done in 0..at {
      every minute: Int {
        if kept[done].minutes.has(minute) {
          any piece in pieces {
            piece.has(minute) and piece.award.percent == kept[done].percent
          }
        }
      }
    }

    pieces.append(in_force.split(award))
  }

  pieces
}

spec fn describes(payment: Payment, piece: Piece, unrequested: [Change]) -> Bool {
  is_for(payment, piece.award, unrequested)
    and payment.percent_paid == piece.percent_paid
    and payment.rate_paid == piece.rate_paid
    and (piece.percent_paid is none or payment.hourly_rate == piece.hourly_rate)
    and payment.minutes == minutes.length_of(piece.award.minutes.spans)
    and promises.counts_its_times(payment)
    and (if payment.times.first() is some(first) { piece.has(first.start.seconds() / 60) })
    and every minute: Int { is_paid_at(payment, minute) == piece.has(minute) }
}

fn itemize(pieces: [Piece], amounts: [Money], unrequested: [Change]) -> List<Payment> {
  claim result.size == pieces.size and every at, piece in pieces {
    describes(result[at], piece, unrequested) and result[at].amount == amounts[at]
  }

  List.filled_by(pieces.size, at => {
    Piece { award, hourly_rate, percent_paid, rate_paid } = pieces[at]
    change = unrequested[award.change]
    Payment {
      edits: change.edits.map(index => index + 1),
      notice_minutes: change.notice_minutes(),
      premium: award.premium,
      percent: award.percent,
      percent_paid,
      hourly_rate: if percent_paid is none { none } else { hourly_rate },
      rate_paid,
      minutes: award.minutes.count(),
      times: award.minutes.spans.map(interval_of),
      amount: amounts[at],
    }
  })
}

// Says why each edit was paid or wasn't.
fn outcomes_of(
  all_edits: [Edit],
  unrequested: [Change],
  payments: [Payment],
  bands: [input.Band],
) -> List<Outcome> {
  var outcomes = List.filled(all_edits.size, Outcome.no_premium)
  for at, found in all_edits {
    if found.changes_nothing() and not found.withdraws.is_empty() { outcomes[at] = :correction }
    for index, _ in found.withdraws {
      if all_edits[index].changes_nothing() { outcomes[index] = :withdrawn }
    }

    if found.is_requested { outcomes[at] = :requested }
  }

  for change in unrequested {
    if is_short_notice(bands, change.notice()) { continue }
    for index in change.edits { outcomes[index] = :enough_notice }
  }

  for payment in payments {
    for number in payment.edits { outcomes[number - 1] = :paid }
  }

  outcomes
}

fn kind_of(found: Edit) -> Kind {
  if found.before is none { :addition } else if found.after is none { :cancellation } else { :move }
}

fn interval_of(span: Span) -> Interval {
  Interval { start: moment_of(span.start), end: moment_of(span.end) }
}

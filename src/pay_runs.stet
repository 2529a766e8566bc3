// Works out what one pay run pays: what's due by its cutoff, less what was due by the one before.
part of change_pay

// Says that a run pays just the minutes that are `due` something other than they've been `paid`,
// and that its total is the difference once each side has been rounded.
spec fn pays_the_rest(owed: Compensation, due: [Piece], paid: [Piece]) -> Bool {
  owed.total.units == awards.rounded(awards.worth_of(due)) - awards.rounded(awards.worth_of(paid))
    and (every payment in owed.payments {
      payment.percent_paid is some(percent_paid)
        and payment.hourly_rate is some(rate)
        and every minute: Int {
          if is_paid_at(payment, minute) {
            top_ups.is_priced_at(due, minute, payment.percent, rate)
              and top_ups.has_had(paid, minute, percent_paid, rate, payment.rate_paid)
          }
        }
    })
    and every piece in due {
      every minute: Int {
        if piece.has(minute) {
          top_ups.is_settled(paid, minute, piece)
            or any payment in owed.payments { is_paid_at(payment, minute) }
        }
      }
    }
}

// Works out what everyone is paid in the run with this id.
pub fn calculate_run(given: Input, id: Str) -> Statement fails Invalid {
  claim if succeeds {
    result.run == id
      and result.people.size == given.staff.size
      and result.total.units == result.people.sum(owed => owed.total.units)
  }

  claim if succeeds and input.load_zone(given.agreement.time_zone) returns hospital_zone {
    promises.has_no_long_shift(given, hospital_zone)
      and result.cutoff is some(cutoff)
      and (any run in given.pay_runs {
        run.id == id and run.cutoff.moment_in(hospital_zone) == cutoff
      })
      and every at, owed in result.people {
        promises.is_sound_run(owed, given.staff[at], given, cutoff, hospital_zone)
      }
  }

  claim if succeeds
      and input.load_zone(given.agreement.time_zone) returns hospital_zone
      and rosters.read_all(given, hospital_zone) returns versions
      and cutoffs.read_all(given.pay_runs, hospital_zone) returns minutes
      and given.pay_runs.find_where(run => run.id == id) is some(wanted) {
    every at, owed in result.people {
      if Account.of(given, hospital_zone, versions, at) returns account
          and account.due_by(minutes[wanted]) returns due
          and account.paid_by(minutes.get(wanted - 1)) returns paid {
        pays_the_rest(owed, due.pieces, paid)
      }
    }
  }

  claim if succeeds
      and input.load_zone(given.agreement.time_zone) returns hospital_zone
      and given.pay_runs.find_where(run => run.id == id) is some(wanted)
      and wanted > 0
      and given.pay_runs[wanted - 1].cutoff.moment_in(hospital_zone) is some(previous) {
    every at, owed in result.people {
      promises.name_the_old_rates(owed.payments, given.staff[at], hospital_zone, previous)
    }
  }

  time_zone = input.load_zone(given.agreement.time_zone)
  history = rosters.read_all(given, time_zone)
  rates.check_changes(given.staff, time_zone)
  ends = cutoffs.read_all(given.pay_runs, time_zone)
  position = given.pay_runs.find_where(run => run.id == id)
    else fail Invalid { place: "pay_runs", problem: :unknown_run }
  var people = List<Compensation>(), total: Money = 0
  for at in 0..given.staff.size {
    too_large = Invalid { place: "staff[{at}]", problem: :too_large }
    owed = pay_in_run(given, time_zone, history, at, ends[..position], ends[position])
      else fail too_large
    total = total.checked_add(owed.total) else fail too_large
    people.push(owed)
  }

  Statement {
    time_zone: given.agreement.time_zone,
    run: id,
    cutoff: moment_of(ends[position]),
    total,
    people,
  }
}

// `earlier` has the cutoffs of the runs before. Returns none if the amounts are too large to work
// out.
fn pay_in_run(
  given: Input,
  time_zone: zone.Zone,
  history: [Roster],
  at: Size,
  earlier: [Int],
  end: Int,
) -> Compensation? fails Invalid {
  proved require rosters.are_in_order(history)
  proved require at < given.staff.size
    and rosters.match_versions(history, given.versions, at, View {
      id: given.staff[at].id,
      time_zone,
    })

  claim if succeeds and result is some(owed) and moment_of(end) returns cutoff {
    promises.is_sound_run(owed, given.staff[at], given, cutoff, time_zone)
  }

  claim if succeeds
      and result is some(owed)
      and Account.of(given, time_zone, history, at) returns own
      and own.due_by(end) returns now
      and own.paid_by(earlier.last()) returns before {
    pays_the_rest(owed, now.pieces, before)
  }

  claim if succeeds
      and result is some(owed)
      and earlier.last() is some(minute)
      and moment_of(minute) returns previous {
    promises.name_the_old_rates(owed.payments, given.staff[at], time_zone, previous)
  }

  account = Account.of(given, time_zone, history, at)
  account.check_runs(earlier)
  due = account.due_by(end)
  paid = account.paid_by(earlier.last())
  pieces = account.unpaid(due.pieces, paid, earlier.last(), end)
  amounts = try price_rest(pieces, due.pieces, paid)
  payments = itemize(pieces, amounts, due.found.unrequested)
  Division { settled, known } = due.division
  shown = show_in_run(account.edits[..known], settled, payments, given.versions)
  total = payments.sum(payment => payment.amount)
  owed = Compensation { person: given.staff[at].id, total, edits: shown, payments }

  spec in_force = account.in_force.known_by(end)
  spec trail = RunTrail { given, time_zone, history, person: at, all: account.edits, end, due }
  proof are_left_of_due(trail, pieces, paid, in_force)
  proof priced_as_pieces(
    owed.payments,
    pieces,
    amounts,
    due.found.unrequested,
    in_force,
    given.staff[at],
    time_zone,
    moment_of(end),
  )
  proof run_is_sound(trail, owed, pieces, moment_of(end))
  proof run_pays_the_rest(owed, pieces, due, paid)
  owed
}

// What a person's pay is worked out from, at any cutoff.
type Account {
  person: read Person,
  position: Size,  // In the staff list.
  agreement: read Agreement,
  time_zone: read zone.Zone,
  in_force: Rates,    // With every change, whenever it was entered.
  posted: MinuteSet,  // Their minutes in the first version.
  edits: List<Edit>,  // As they were published.
}
  claim edits.are_in_order(@edits) and every found in @edits { found.withdraws.is_empty() }

spec fn are_own_edits(all: [Edit], history: [Roster], person: Size, id: Str) -> Bool {
  every found in all {
    found.is_from(history, person) and found.is_requested == found.requested_by.has(id)
  }
}

fn Account.of(given: Input, time_zone: zone.Zone, history: [Roster], at: Size) -> Account {
  proved require rosters.are_in_order(history) and at < given.staff.size

  claim identical(result.agreement, given.agreement)
  claim every minute: Int {
    every cutoff: Moment {
      result.in_force.known_at(minute, cutoff)
        == promises.rate_at(given.staff[at], minute, time_zone, cutoff)
    }
  }

  claim are_own_edits(result.edits, history, at, given.staff[at].id)

  person = given.staff[at]
  Account {
    person,
    position: at,
    agreement: given.agreement,
    time_zone,
    in_force: Rates.of(person, time_zone),
    posted: MinuteSet.of(history[0].shifts[at]),
    edits: edits.of_person(history, at, person.id, given.agreement.move_within.minutes),
  }
}

// All that's due by a cutoff, whichever run pays it. `found` is for the settled edits alone.
data Due { division: Division, found: Findings, pieces: List<Piece> }

// Says that what was found is for the edits that are settled, and that their windows have closed.
spec fn Due.is_for_settled(self, all: [Edit], agreement: Agreement, end: Int) -> Bool {
  @found.is_coherent(agreement)
    and @found.all_edits.size == @division.settled
    and @division.settled <= @division.known <= all.size
    and every at, found in @found.all_edits {
      corrections.is_rest_of(found, all[at])
        and end * 60_000_000 - found.published.micros()
          >= agreement.correction_window.duration().micros()
    }
}

// Says that a piece is part of a premium that was found, and comes before the cutoff.
spec fn Due.has_earned(self, piece: Piece, end: Int) -> Bool {
  (any award in @found.earned { awards.is_part_of(piece.award, award) }) and every minute: Int {
    if piece.has(minute) { minute < end }
  }
}

// `end` is the cutoff's minute.
fn Account.due_by(self, end: Int) -> Due {
  claim result.is_for_settled(@edits, @agreement, end)
  claim result.division
    == holds.at_cutoff(@edits, moment_of(end), @agreement.correction_window.duration())

  // Each minute before the cutoff is due once, at the highest premium that was found for it.
  claim awards.are_apart(result.pieces)
  claim every piece in result.pieces {
    @in_force.known_by(end).fit(piece) and result.has_earned(piece, end)
  }

  claim every award in result.found.earned {
    every minute: Int {
      if award.minutes.has(minute) and minute < end {
        top_ups.is_paid_in_full(result.pieces, minute, award.percent)
      }
    }
  }

  division = holds.at_cutoff(@edits, moment_of(end), @agreement.correction_window.duration())
  found = findings.of_edits(@edits[..division.settled], @person, @posted, @agreement, @time_zone)
  so_far = found.earned.map(award => Award { ..award, minutes: award.minutes.before(end) })
  Due { division, found, pieces: pieces_of(so_far, @in_force.known_by(end)) }
}

// Returns what the runs up to a cutoff have paid, which is nothing if there haven't been any.
fn Account.paid_by(self, end: Int?) -> List<Piece> {
  claim if end is some(minute) { result == @due_by(minute).pieces } else { result.is_empty() }

  @due_by(end else return []).pieces
}

// Returns what's left of what's `due` by `end`, once the runs up to `previous` have `paid` some.
fn Account.unpaid(self, due: [Piece], paid: [Piece], previous: Int?, end: Int) -> List<Piece>
    fails Invalid {
  proved require awards.are_apart(due)
  proved require every piece in paid { @in_force.known_by(previous else end).fit(piece) }

  claim if succeeds { top_ups.is_rest(result, due, paid) }

  // The first run has nothing `paid`, so it doesn't use these rates.
  paid_at = @in_force.known_by(previous else end)
  top_ups.unpaid(due, paid, paid_at) catch overpaid {
    change = @in_force.find_change(overpaid.minute, end)
      else panic("only a change of rate can lower a minute's pay")
    fail Invalid { place: "staff[{@position}].rate_changes[{change}]", problem: :takes_back }
  }
}

// Fails if one of these runs would take pay back. That run is never paid, so a later one can't
// start from what was due by its cutoff.
fn Account.check_runs(self, ends: [Int]) fails Invalid {
  for run in 1..ends.size {
    (previous, end) = (ends[run - 1], ends[run])

    // Working out every run would be slow, and only a late cut can take pay back.
    if @in_force.has_late_cut(previous, end) {
      _ = @unpaid(@due_by(end).pieces, @paid_by(previous), previous, end)
    }
  }
}

// Prices the pieces that are left of what's `due` once some has been `paid`.
fn price_rest(left: [Piece], due: [Piece], paid: [Piece]) -> List<Money>? {
  claim if result is some(amounts) {
    amounts.size == left.size
      and amounts.sum(amount => amount.units)
        == awards.rounded(awards.worth_of(due)) - awards.rounded(awards.worth_of(paid))
      and every at, amount in amounts {
        amount >= 0 and awards.is_within_a_cent(amount.units, left[at].worth())
      }
  }

  already = try awards.exact_total(paid)

  // An edit that's paid is out of reach of every later one, so no percentage can have fallen.
  if try awards.exact_total(left) != try awards.exact_total(due) - already {
    panic("what's due only grows")
  }

  awards.price(left, already)
}

// Says that each listed edit has its usual number, and that those that payments name are listed.
spec fn lists_named(
  listed: [statement.Edit],
  known: [Edit],
  settled: Int,
  payments: [Payment],
  versions: [Version],
) -> Bool {
  (every shown in listed {
    1 <= shown.number <= known.size and shows(shown, known[shown.number - 1], versions)
  })
    and every payment in payments {
      every number in payment.edits {
        if 1 <= number <= min(settled, known.size) {
          any shown in listed { shown.number == number and shown.outcome == :paid }
        }
      }
    }
}

// Lists the edits that a run's payments name, and those from `settled` on, which are held.
fn show_in_run(
  known: [Edit],
  settled: Size,
  payments: [Payment],
  versions: [Version],
) -> List<statement.Edit> {
  claim lists_named(result, known, settled, payments, versions)

  outcomes =
    List.filled_by(known.size, at => if at < settled { Outcome.paid } else { Outcome.held })
  named = Set.of(payments.flat_map(payment => payment.edits))
  show(known, outcomes, versions).filter(shown => shown.outcome == :held or named.has(shown.number))
}

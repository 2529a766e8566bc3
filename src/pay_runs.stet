// Works out what one pay run pays: what's due by its cutoff, less what was due by the one before.
part of change_pay

// Works out what everyone is paid in the run with this id.
pub fn calculate_run(given: Input, id: Str) -> Statement fails Invalid {
  time_zone = input.load_zone(given.agreement.time_zone)
  history = rosters.read_all(given, time_zone)
  rates.check_order(given.staff)
  ends = cutoffs.read_all(given.pay_runs, time_zone)
  run = given.pay_runs.find_where(run => run.id == id)
    else fail Invalid { place: "pay_runs", problem: :unknown_run }
  var people = List<Compensation>(), total: Money = 0
  for at in 0..given.staff.size {
    too_large = Invalid { place: "staff[{at}]", problem: :too_large }
    owed =
      pay_in_run(given, time_zone, history, at, ends.get(run - 1), ends[run]) else fail too_large
    total = total.checked_add(owed.total) else fail too_large
    people.push(owed)
  }

  Statement {
    time_zone: given.agreement.time_zone,
    run: id,
    cutoff: moment_of(ends[run]),
    total,
    people,
  }
}

// `previous` is the cutoff of the run before, if there's one. Returns none if the amounts are too
// large to work out.
fn pay_in_run(
  given: Input,
  time_zone: zone.Zone,
  history: [Roster],
  at: Size,
  previous: Int?,
  cutoff: Int,
) -> Compensation? {
  proved require rosters.are_in_order(history)

  person = given.staff[at]
  account = Account {
    person,
    posted: MinuteSet.of(history[0].shifts[at]),
    edits: edits.of_person(history, at, person.id, given.agreement.move_within.minutes),
  }

  due = account.due_by(cutoff, given.agreement, time_zone)
  paid = if previous is some(end) {
    account.due_by(end, given.agreement, time_zone).pieces
  } else {
    []
  }

  pieces = top_ups.unpaid(due.pieces, paid)
  payments = itemize(pieces, try price_rest(pieces, due.pieces, paid), due.unrequested)
  total = payments.sum(payment => payment.amount)
  shown = show_in_run(
    account.edits[..due.standing.published],
    due.standing.settled,
    payments,
    given.versions,
  )
  Compensation { person: person.id, total, edits: shown, payments }
}

// A person, their minutes in the first version, and their edits as they were published.
data Account { person: read Person, posted: MinuteSet, edits: List<Edit> }

// All that's due by a cutoff, whichever run pays it.
data Due { standing: Standing, unrequested: List<Change>, pieces: List<Piece> }

fn Account.due_by(self, cutoff: Int, agreement: input.Agreement, time_zone: zone.Zone) -> Due {
  proved require edits.are_in_order(@edits) and every found in @edits { found.withdraws.is_empty() }

  standing = holds.at_cutoff(@edits, moment_of(cutoff), agreement.correction_window.duration())
  Findings { unrequested, earned, .. } =
    findings.of_edits(@edits[..standing.settled], @person, @posted, agreement, time_zone)
  so_far = earned.map(award => Award { ..award, minutes: award.minutes.before(cutoff) })
  Due { standing, unrequested, pieces: pieces_of(so_far, Rates.of(@person, time_zone)) }
}

// Prices the pieces that are left of what's `due` once some has been `paid`.
fn price_rest(left: [Piece], due: [Piece], paid: [Piece]) -> List<Money>? {
  already = try awards.exact_total(paid)

  // An edit that's paid is out of reach of every later one, so no minute's pay can have fallen.
  if try awards.exact_total(left) != try awards.exact_total(due) - already {
    panic("what's due only grows")
  }

  awards.price(left, already)
}

// Lists the edits that a run's payments name, and those after `settled`, which are held.
fn show_in_run(
  published: [Edit],
  settled: Size,
  payments: [Payment],
  versions: [Version],
) -> List<statement.Edit> {
  outcomes =
    List.filled_by(published.size, at => if at < settled { Outcome.paid } else { Outcome.held })
  named = Set.of(payments.flat_map(payment => payment.edits))
  show(published, outcomes, versions)
    .filter(shown => shown.outcome == :held or named.has(shown.number))
}

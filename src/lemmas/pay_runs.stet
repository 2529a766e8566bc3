// Carries what's known of what's due over to a run's payments, and to the edits that it lists.
part of change_pay

// One person's history, and what's due by the cutoff at the minute `end`.
spec data RunTrail {
  given: Input,
  time_zone: zone.Zone,
  history: List<Roster>,
  person: Size,
  all: List<Edit>,
  end: Int,
  due: Due,
}

spec fn RunTrail.view(self) -> View {
  View { id: @given.staff.get(@person)?.id else "", time_zone: @time_zone }
}

spec fn RunTrail.is_valid(self) -> Bool {
  @person < @given.staff.size
    and rosters.match_versions(@history, @given.versions, @person, @view())
    and are_own_edits(@all, @history, @person, @view().id)
    and @due.is_for_settled(@all, @given.agreement, @end)
}

spec fn RunTrail.lists(self, listed: [statement.Edit], payments: [Payment]) -> Bool {
  @due.division.known <= @all.size
    and lists_named(
      listed,
      @all[..@due.division.known],
      @due.division.settled,
      payments,
      @given.versions,
    )
}

spec fn is_topped_up(part: Piece, due: Due, paid: [Piece]) -> Bool {
  any piece in due.pieces { top_ups.tops_up(part, piece, paid) }
}

proof fn are_left_of_due(trail: RunTrail, left: [Piece], paid: [Piece], in_force: Rates) {
  require every piece in trail.due.pieces {
    in_force.fit(piece) and trail.due.has_earned(piece, trail.end)
  }

  require every part in left { is_topped_up(part, trail.due, paid) }

  claim every part in left {
    in_force.fit(part) and trail.due.has_earned(part, trail.end) and top_ups.is_further_pay(part)
  }
}

proof fn is_listed_truly(trail: RunTrail, shown: statement.Edit, found: Edit) {
  require trail.is_valid(),
    found.is_from(trail.history, trail.person),
    shows(shown, found, trail.given.versions)

  claim any at in 1..trail.given.versions.size {
    trail.view().is_edit(shown, trail.given.versions[at - 1], trail.given.versions[at])
  }

  claim every minute: Int {
    if found.has(minute) {
      trail.view().is_changed_by(minute, shown, trail.given.versions)
    }
  }

  is_shown_truly(shown, found, trail.history, trail.given.versions, trail.person, trail.view())
}

// Says that a run lists the settled edit at this position as one that can be paid.
spec fn RunTrail.lists_as_payable(
  self,
  listed: [statement.Edit],
  index: Int,
  cutoff: Moment,
) -> Bool {
  0 <= index < @due.found.all_edits.size and any shown in listed {
    shown.number == index + 1 and @view().is_payable(shown, @given, cutoff) and every minute: Int {
      if @due.found.all_edits[index].has(minute) {
        @view().is_changed_by(minute, shown, @given.versions)
      }
    }
  }
}

proof fn is_payable(trail: RunTrail, listed: [statement.Edit], index: Int, cutoff: Moment) {
  require trail.is_valid(), cutoff.micros() == trail.end * 60_000_000
  require 0 <= index < trail.due.found.all_edits.size
    and not trail.due.found.all_edits[index].is_requested
  require any shown in listed {
    shown.number == index + 1
      and shown.outcome == :paid
      and shows(shown, trail.all[index], trail.given.versions)
  }

  claim trail.lists_as_payable(listed, index, cutoff)

  found = trail.all[index]
  prove every shown in listed {
    if shows(shown, found, trail.given.versions) {
      every minute: Int {
        if found.has(minute) {
          trail.view().is_changed_by(minute, shown, trail.given.versions)
        }
      }
    }
  } by {
    is_listed_truly(trail, shown, found)
  }
}

proof fn has_its_causes(
  trail: RunTrail,
  owed: Compensation,
  payment: Payment,
  piece: Piece,
  cutoff: Moment,
) {
  require trail.is_valid(), cutoff.micros() == trail.end * 60_000_000
  require trail.lists(owed.edits, owed.payments), owed.payments.has(payment)
  require describes(payment, piece, trail.due.found.unrequested),
    trail.due.has_earned(piece, trail.end)

  claim trail.view().has_causes(payment, owed.edits, trail.given, cutoff)

  change = trail.due.found.unrequested[piece.award.change]
  prove every index in change.edits { payment.edits.has(index + 1) }
  prove every index in change.edits { trail.lists_as_payable(owed.edits, index, cutoff) } by {
    is_payable(trail, owed.edits, index, cutoff)
  }
}

proof fn run_is_sound(trail: RunTrail, owed: Compensation, pieces: [Piece], cutoff: Moment) {
  require trail.is_valid(), cutoff.micros() == trail.end * 60_000_000
  require trail.lists(owed.edits, owed.payments), owed.person == trail.view().id
  require owed.total.units == owed.payments.sum(payment => payment.amount.units)
  require awards.are_apart(pieces), owed.payments.size == pieces.size
  require every at, payment in owed.payments {
    describes(payment, pieces[at], trail.due.found.unrequested)
      and trail.due.has_earned(pieces[at], trail.end)
      and top_ups.is_further_pay(pieces[at])
      and payment.amount >= 0
      and promises.is_priced(payment, trail.given.staff[trail.person], trail.time_zone, cutoff)
      and promises.rate_of(payment, trail.given.staff[trail.person], trail.time_zone, cutoff)
        == pieces[at].hourly_rate
  }

  claim promises.is_sound_run(
    owed,
    trail.given.staff[trail.person],
    trail.given,
    cutoff,
    trail.time_zone,
  )

  prove every shown in owed.edits {
    any at in 1..trail.given.versions.size {
      trail.view().is_edit(shown, trail.given.versions[at - 1], trail.given.versions[at])
    }
  } by {
    is_listed_truly(trail, shown, trail.all[shown.number - 1])
  }

  prove every at, payment in owed.payments {
    trail.view().has_causes(payment, owed.edits, trail.given, cutoff)
  } by {
    has_its_causes(trail, owed, payment, pieces[at], cutoff)
  }
}

proof fn run_pays_the_rest(owed: Compensation, left: [Piece], due: Due, paid: [Piece]) {
  require owed.total.units
    == awards.rounded(awards.worth_of(due.pieces)) - awards.rounded(awards.worth_of(paid))
  require owed.payments.size == left.size
  require every at, part in left {
    describes(owed.payments[at], part, due.found.unrequested) and is_topped_up(part, due, paid)
  }

  require every piece in due.pieces { top_ups.is_covered(piece, left, paid) }

  claim pays_the_rest(owed, due.pieces, paid)
}

// Carries what's known of a person's edits over to the input and the statement.
part of change_pay

proof fn is_shown_truly(
  shown: statement.Edit,
  found: Edit,
  history: [Roster],
  versions: [Version],
  person: Size,
  view: View,
) {
  require rosters.match_versions(history, versions, person, view)
  require findings.is_left_from(found, history, person), shows(shown, found, versions)

  claim 1 <= found.version < versions.size
    and view.is_edit(shown, versions[found.version - 1], versions[found.version])
  claim every minute: Int {
    if found.has(minute) { view.is_changed_by(minute, shown, versions) }
  }
}

spec fn names_an_edit_of(payment: Payment, minute: Int, all_edits: [Edit]) -> Bool {
  any number in payment.edits {
    1 <= number <= all_edits.size and all_edits[number - 1].has(minute)
  }
}

proof fn priced_as_pieces(
  payments: [Payment],
  pieces: [Piece],
  amounts: [Money],
  unrequested: [Change],
  in_force: Rates,
  person: Person,
  time_zone: zone.Zone,
  cutoff: Moment?,
) {
  require payments.size == pieces.size, amounts.size == pieces.size
  require in_force.are_of(person, time_zone, cutoff)

  require every at, piece in pieces {
    describes(payments[at], piece, unrequested)
      and in_force.fit(piece)
      and payments[at].amount == amounts[at]
      and awards.is_within_a_cent(amounts[at].units, piece.worth())
  }

  claim every at, payment in payments {
    promises.is_priced(payment, person, time_zone, cutoff)
      and promises.rate_of(payment, person, time_zone, cutoff) == pieces[at].hourly_rate
  }

  claim payments.sum(payment => payment.amount.units) == amounts.sum(amount => amount.units)
  claim payments.sum(payment => promises.worth(payment, person, time_zone, cutoff))
    == awards.worth_of(pieces)

  prove every at, payment in payments {
    promises.worth(payment, person, time_zone, cutoff) == pieces[at].worth()
  }
}

// Carries what's known of a person's edits over to the input and the statement.
part of change_pay

proof fn is_shown_truly(
  shown: statement.Edit,
  found: Edit,
  history: [Roster],
  versions: [Version],
  person: Size,
  view: View,
) {
  require rosters.match_versions(history, versions, person, view)
  require findings.is_left_from(found, history, person), shows(shown, found, versions)

  claim 1 <= found.version < versions.size
    and view.is_edit(shown, versions[found.version - 1], versions[found.version])
  claim every minute: Int {
    if found.has(minute) { view.is_changed_by(minute, shown, versions) }
  }
}

spec fn names_an_edit_of(payment: Payment, minute: Int, published: [Edit]) -> Bool {
  any number in payment.edits {
    1 <= number <= published.size and published[number - 1].has(minute)
  }
}

proof fn names_its_cause(
  payment: Payment,
  minute: Int,
  published: [Edit],
  unrequested: [Change],
  earned: [Award],
) {
  require is_paid_at(payment, minute), is_earned(payment, earned, unrequested)
  require every award in earned { premiums.is_for_changed_minutes(award, unrequested) }
  require every change in unrequested { change.is_made_of(published) }

  claim names_an_edit_of(payment, minute, published)
}

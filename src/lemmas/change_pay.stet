// Carries what's known of a person's edits over to the input and the statement.
part of change_pay

proof fn is_shown_truly(
  shown: statement.Edit,
  found: Edit,
  history: [Roster],
  versions: [Version],
  person: Size,
  view: View,
) {
  require rosters.match_versions(history, versions, person, view)
  require findings.is_left_from(found, history, person), shows(shown, found, versions)

  claim 1 <= found.version < versions.size
    and view.is_edit(shown, versions[found.version - 1], versions[found.version])
  claim every minute: Int {
    if found.has(minute) { view.is_changed_by(minute, shown, versions) }
  }
}

// Takes one person's history through each step, up to the premiums that it earns.
part lemmas/findings

import zone
import ./awards { Award }
import ./changes { Change }
import ./corrections
import ./edits { Edit }
import ./input { Agreement, Input, Person, Version }
import ./joins
import ./minutes { MinuteSet, Span }
import ./premiums
import ./promises { View }
import ./rosters { Roster }

// A person's edits, the changes among them, and every premium that those earn.
pub data Findings { all_edits: List<Edit>, unrequested: List<Change>, earned: List<Award> }

// Says that the changes are made of edits that weren't asked for, and that each award is an agreed
// premium on its change's minutes.
pub spec fn Findings.is_coherent(self, agreement: Agreement) -> Bool {
  (every change in @unrequested {
    changes.is_imposed(change, @all_edits)
      and change.is_made_of(@all_edits)
      and change.keeps_notice(@all_edits)
  })
    and every award in @earned {
      premiums.is_for_changed_minutes(award, @unrequested)
        and premiums.is_agreed(award, @unrequested, agreement)
    }
}

// Says that an edit is what's left of one that the person's history has.
pub spec fn is_left_from(found: Edit, history: [Roster], person: Size) -> Bool {
  any whole: Edit {
    whole.is_from(history, person) and corrections.is_rest_of(found, whole)
  }
}

// Says that each minute that the person is given, and that isn't withdrawn, is in a change.
pub spec fn has_new_minutes(unrequested: [Change], given: Input, view: View) -> Bool {
  every at in 1..given.versions.size {
    every minute: Int {
      every published: Moment {
        if view.is_given(minute, given, at, published) {
          changes.gain(unrequested, minute, published)
        }
      }
    }
  }
}

pub spec fn has_cancellations(unrequested: [Change], given: Input, view: View) -> Bool {
  every at in 1..given.versions.size {
    every minute: Int {
      every published: Moment {
        if view.is_canceled(minute, given, at, published) {
          changes.cancel(unrequested, minute, published)
        }
      }
    }
  }
}

pub fn of_person(given: Input, time_zone: zone.Zone, history: [Roster], at: Size) -> Findings {
  proved require rosters.are_in_order(history)
  proved require at < given.staff.size
    and rosters.match_versions(history, given.versions, at, View {
      id: given.staff[at].id,
      time_zone,
    })

  claim every found in result.all_edits {
    is_left_from(found, history, at)
      and found.is_requested == found.requested_by.has(given.staff[at].id)
  }

  claim result.is_coherent(given.agreement)
  claim every change in result.unrequested {
    premiums.pay_for_notice(result.earned, change, given.agreement.notice_bands)
  }

  claim has_cancellations(result.unrequested, given, View { id: given.staff[at].id, time_zone })
  claim has_new_minutes(result.unrequested, given, View { id: given.staff[at].id, time_zone })

  person = given.staff[at]
  all_edits = edits.of_person(history, at, person.id, given.agreement.move_within.minutes)
  spec whole = all_edits
  found =
    of_edits(all_edits, person, MinuteSet.of(history[0].shifts[at]), given.agreement, time_zone)
  spec view = View { id: person.id, time_zone }
  proof changes_stand(
    Trail { given, view, person: at, history, whole, left: found.all_edits },
    found.unrequested,
  )

  found
}

// Works as if the person had only these edits. `posted` is their minutes in the first version.
pub fn of_edits(
  take all_edits: List<Edit>,
  person: Person,
  posted: MinuteSet,
  agreement: Agreement,
  time_zone: zone.Zone,
) -> Findings {
  proved require edits.are_in_order(all_edits)
  proved require every found in all_edits { found.withdraws.is_empty() }

  claim corrections.only_withdrawn(
    old all_edits,
    result.all_edits,
    agreement.correction_window.duration(),
  )
  claim result.is_coherent(agreement)
  claim every change in result.unrequested {
    premiums.pay_for_notice(result.earned, change, agreement.notice_bands)
  }

  claim every found in result.all_edits { joins.keep_new_minutes(result.unrequested, found) }
  claim joins.keep_cancellations(
    result.unrequested,
    result.all_edits,
    agreement.correction_window.duration(),
  )

  corrections.erase_withdrawn(edit all_edits, agreement.correction_window.duration())
  unrequested = joins.unrequested(all_edits, agreement, time_zone)
  earned = premiums.earned(person, posted, all_edits, unrequested, agreement, time_zone)
  Findings { all_edits, unrequested, earned }
}

// Takes one person's history through each step, up to the premiums that it earns.
part lemmas/findings

import zone
import ./awards { Award }
import ./changes { Change }
import ./corrections
import ./edits { Edit }
import ./input { Input, Version }
import ./minutes { MinuteSet, Span }
import ./premiums
import ./promises { View }
import ./rosters { Roster }

// A person's edits, the changes among them, and every premium that those earn.
pub data Findings { published: List<Edit>, unrequested: List<Change>, earned: List<Award> }

// Says that an edit is what's left of one that the person's history has.
pub spec fn is_left_from(found: Edit, history: [Roster], person: Size) -> Bool {
  any whole: Edit {
    whole.is_from(history, person) and corrections.is_rest_of(found, whole)
  }
}

// Says that each minute that the person is given, and that isn't withdrawn, is in a change.
pub spec fn has_new_minutes(unrequested: [Change], given: Input, view: View) -> Bool {
  every at in 1..given.versions.size {
    every minute: Int {
      every published: Moment {
        if view.is_given(minute, given, at, published) {
          changes.gain(unrequested, minute, published)
        }
      }
    }
  }
}

pub spec fn has_cancellations(unrequested: [Change], given: Input, view: View) -> Bool {
  every at in 1..given.versions.size {
    every minute: Int {
      every published: Moment {
        if view.is_canceled(minute, given, at, published) {
          changes.cancel(unrequested, minute, published)
        }
      }
    }
  }
}

pub fn of_person(given: Input, time_zone: zone.Zone, history: [Roster], at: Size) -> Findings {
  proved require rosters.are_in_order(history)
  proved require at < given.staff.size
    and rosters.match_versions(history, given.versions, at, View {
      id: given.staff[at].id,
      time_zone,
    })

  claim every found in result.published {
    is_left_from(found, history, at)
      and found.is_requested == found.requested_by.has(given.staff[at].id)
  }

  claim every change in result.unrequested {
    changes.is_imposed(change, result.published) and change.is_made_of(result.published)
  }

  claim every change in result.unrequested { change.keeps_notice(result.published) }
  claim every award in result.earned { premiums.is_for_changed_minutes(award, result.unrequested) }
  claim every award in result.earned {
    premiums.is_agreed(award, result.unrequested, given.agreement)
  }

  claim every change in result.unrequested {
    premiums.pay_for_notice(result.earned, change, given.agreement.notice_bands)
  }

  claim has_cancellations(result.unrequested, given, View { id: given.staff[at].id, time_zone })
  claim has_new_minutes(result.unrequested, given, View { id: given.staff[at].id, time_zone })

  person = given.staff[at]
  agreement = given.agreement
  var published = edits.of_person(history, at, person.id, agreement.move_within.minutes)
  spec whole = published
  corrections.erase_withdrawn(edit published, agreement.correction_window.duration())
  unrequested = changes.unrequested(published, agreement, time_zone)
  spec view = View { id: person.id, time_zone }
  proof changes_stand(
    Trail { given, view, person: at, history, whole, left: published },
    unrequested,
  )

  posted = MinuteSet.of(history[0].shifts[at])
  earned = premiums.earned(person, posted, published, unrequested, agreement, time_zone)
  Findings { published, unrequested, earned }
}

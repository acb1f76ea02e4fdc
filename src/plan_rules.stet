// The terms in which a merge's claims are stated. None of this runs.
part of plan

// ## Work that an author hasn't seen

// Whether a thing was added, changed or removed between the two plans.
spec fn differs(was: Plan, now: Plan, subject: Subject) -> Bool {
  match subject {
    :device(name) => was.wiring.devices.get(name) != now.wiring.devices.get(name)
    :cable(name) => was.wiring.cables.get(name) != now.wiring.cables.get(name)
    :activity(name) => was.activities.get(name) != now.activities.get(name)
  }
}

// Whether all that differs has the new revision's stamp, and the rest has that or its old one.
spec fn marks_changes(was: Plan, now: Plan) -> Bool {
  every subject: Subject {
    now.changed_at.latest(subject) == now.revision
      or (now.changed_at.latest(subject) == was.changed_at.latest(subject)
        and not differs(was, now, subject))
  }
}

// I see a plan and go offline, and others merge any number of changes. Whatever they've left
// different from what I saw, my change leaves as it is. This doesn't rest on the stamps being
// right.
pub fn offline_change_overwrites_nothing(
  seen: Plan,
  theirs: [Change],
  mine: Change,
) -> ProofOnly<Bool> {
  require mine.base == seen.revision
  claim result

  var latest = copy seen
  for change in theirs {
    invariant latest.revision >= seen.revision
    invariant every subject: Subject {
      if differs(seen, latest, subject) { latest.is_unseen(subject, seen.revision) }
    }

    if change.base <= latest.revision { _ = latest.merge(change) }
  }

  var merged = copy latest
  _ = merged.merge(mine)
  proof_only(
    every subject: Subject {
      if differs(seen, latest, subject) { not differs(latest, merged, subject) }
    }
  )
}

// Whether all that was changed after `base` is still exactly as it was in `was`.
spec fn keeps_unseen(was: Plan, now: Plan, base: Size) -> Bool {
  (every name: Name {
    if was.is_unseen(:device(name), base) {
      identical(now.wiring.devices.get(name), was.wiring.devices.get(name))
    }
  })
    and (every name: Name {
      if was.is_unseen(:cable(name), base) {
        identical(now.wiring.cables.get(name), was.wiring.cables.get(name))
      }
    })
    and (every name: Name {
      if was.is_unseen(:activity(name), base) {
        identical(now.activities.get(name), was.activities.get(name))
      }
    })
}

// Whether the revision and the stamps are the same, as they are between the steps of a merge.
spec fn is_same_merge(was: Plan, now: Plan) -> Bool {
  now.revision == was.revision and identical(now.changed_at, was.changed_at)
}

// ## Alternatives

// Whether the outcome says that the plan is now as the edit asked.
spec fn is_made(outcome: Outcome) -> Bool { outcome is :applied(_) | :unchanged }

// Whether each alternative that the change saw, and discarded or had accepted, is gone, and every
// other is as it was.
pub spec fn settles_only_chosen(was: Plan, now: Plan, change: Change, accepted: [Outcome]) -> Bool {
  every id, alternative in was.alternatives {
    if alternative.revision <= change.base
        and (change.discard.has(id) or was_accepted(change, accepted, id)) {
      not now.alternatives.has(id)
    } else {
      identical(now.alternatives.get(id), some(alternative))
    }
  }
}

spec fn was_accepted(change: Change, accepted: [Outcome], id: Int) -> Bool {
  any index, outcome in accepted { change.accept.get(index) == id and is_made(outcome) }
}

spec fn keeps_alternatives(was: Plan, now: Plan) -> Bool {
  adds_only_new_ids(was, now) and every id, alternative in was.alternatives {
    identical(now.alternatives.get(id), some(alternative))
  }
}

// Whether any alternative that wasn't there before has a new id, and the latest revision.
spec fn adds_only_new_ids(was: Plan, now: Plan) -> Bool {
  now.last_alternative >= was.last_alternative and every id, alternative in now.alternatives {
    identical(was.alternatives.get(id), some(alternative))
      or (id > was.last_alternative and alternative.revision == now.revision)
  }
}

spec fn Plan.holds(self, id: Int, proposal: Edit) -> Bool {
  @alternatives.get(id) is some(alternative) and identical(alternative.proposal, proposal)
}

// ## Cables

// Whether each cable of `was` is still plugged in, or else is listed as unplugged.
spec fn accounts_for_cables(was: Plan, now: Plan, applied: Applied) -> Bool {
  every name, cable in was.wiring.cables {
    now.wiring.cables.has(name)
      or any listed in applied.unplugged { listed.name == name and identical(listed.cable, cable) }
  }
}

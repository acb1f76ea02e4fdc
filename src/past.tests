import random
import ./edits { Change }
import ./plan { Plan }
import ./random_edits

// The wiring at each revision of a plan that gets 20 random changes after its first.
fn some_revisions(seed: u64) -> List<Wiring> {
  var rng = random.new(seed), plan = Plan.empty(), all: List<Wiring> = [Wiring.empty()]
  var proposals = random_edits.wired_receiver()
  for _ in 0..=20 {
    _ = plan.merge(Change { id: "next", base: plan.revision, edits: proposals })
    all.push(plan.wiring)
    proposals = List.filled_by(rng.below(5), _ => {
      if rng.below(4) == 0 {
        random_edits.draw(edit rng)
      } else {
        random_edits.draw_rewiring(edit rng)
      }
    })
  }

  all
}

fn is_same(found: Wiring?, wanted: Wiring) -> Bool {
  found == wanted and found?.cables.keys() == wanted.cables.keys()
}

test "each revision's wiring is found again, with its cables in order" (seed: u64) {
  all = some_revisions(seed)
  var past = Past.empty()
  for last in 0..all.size - 1 { past.note(last, all[last], all[last + 1]) }
  for revision, wanted in all {
    expect is_same(past.wiring_at(revision, all[all.size - 1]), wanted)
  }
}

test "past its limit it forgets the oldest revisions, and never gets one wrong" (seed: u64) {
  all = some_revisions(seed)
  var past = Past.empty()
  for last in 0..all.size - 1 {
    past.note(last, all[last], all[last + 1], max_bytes: 800)
    expect past.rewirings.size == 1 or past.rewirings.sum(it => it.undo.size) <= 800
    oldest = past.oldest else panic("a change has been noted")
    expect oldest <= last and is_same(past.wiring_at(oldest, all[last + 1]), all[oldest])
    expect oldest == 0 or past.wiring_at(oldest - 1, all[last + 1]) is none
  }
}

test "a plan that an earlier build saved is only known from then on" (seed: u64) {
  all = some_revisions(seed)
  var past = Past.empty()
  expect past.wiring_at(3, all[4]) is none
  past.note(4, all[4], all[5])
  expect past.wiring_at(3, all[5]) is none and is_same(past.wiring_at(4, all[5]), all[4])
}

import ./samples { add_device, connect, theater_plan }

fn change_of(base: Size, proposals: [Edit]) -> Change {
  Change { id: "change", base, edits: copy proposals }
}

test "a change can't be based on a revision that doesn't exist yet" {
  expect work_out(theater_plan(), change_of(2, [])) fails e and e.code == "unknown_base"
}

test "a change that would overfill a plan is refused" {
  devices = List.filled_by(101, number => add_device("{number}", Device {}))
  expect work_out(Plan.empty(), change_of(0, devices[..100])) succeeds
  expect work_out(Plan.empty(), change_of(0, devices)) fails e and e.code == "plan_full"

  strays = List.filled(1000, connect("stray", "nowhere.out", "tv.in1"))
  (full, _) = work_out(Plan.empty(), change_of(0, strays))
  expect work_out(full, change_of(1, strays[..1])) fails e and e.code == "plan_full"
}

test "a plan has a quota of cables, of activities and of bytes" {
  ports = samples.ports(List.filled_by(64, number => "{number}").join(" "))
  rack =
    List.filled_by(9, number => add_device("{number}", Device { inputs: ports, outputs: ports }))
  cables = List.filled_by(501, it => {
    connect("{it}", "{it / 64}.{it % 64}", "{it / 64 + 1}.{it % 64}")
  })

  activities = List.filled_by(51, number => samples.save_activity("{number}", samples.movie()))

  // Each of these devices is about 13 KB of JSON.
  long = samples.formats(List.filled_by(64, number => number.zero_pad(64)).join(" "))
  bulky = Device { sends: long, accepts: long, passes: long }
  devices = List.filled_by(78, number => add_device("{number}", bulky))

  one_too_many = each(rack + cables, activities, devices)
  expect work_out(Plan.empty(), change_of(0, one_too_many[..one_too_many.size - 1])) succeeds
  expect work_out(Plan.empty(), change_of(0, one_too_many)) fails e and e.code == "plan_full"
}

fn effects_of(plan: Plan, proposals: [Edit]) -> Effects {
  work_out(plan, change_of(plan.revision, proposals)).1.effects.value
}

test "a receipt names the activities that a change breaks or fixes" {
  (broken, receipt) = work_out(theater_plan(), change_of(1, [samples.disconnect("long")]))
  expect receipt.effects.value.breaks == ["movie"] and receipt.effects.value.fixes.is_empty()
  mended = effects_of(broken, [connect("long", "amp.out", "tv.in2")])
  expect mended.fixes == ["movie"] and mended.breaks.is_empty()
}

test "a receipt has the new settings of an activity that still works, and leaves out the others" {
  moved = effects_of(theater_plan(), [connect("long", "amp.out", "tv.in2")])
  expect moved.breaks.is_empty()
    and moved.traces["movie"] is :working(setup)
    and setup.inputs["tv"] == "in2"
  expect effects_of(theater_plan(), [connect("games", "console.out", "amp.in2")]).traces.is_empty()
}

test "an activity that's added or removed isn't broken or fixed" {
  games = Activity { signals: [samples.signal("console", "tv", "vista")] }
  swapped = [samples.save_activity("games", games), :remove_activity(edits.Named { name: "movie" })]
  effects = effects_of(theater_plan(), swapped)
  expect effects.breaks.is_empty()
    and effects.fixes.is_empty()
    and effects.traces.keys() == ["games"]
}

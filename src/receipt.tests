import ./samples { add_device, connect, theater_plan }

fn change_of(base: Size, proposals: [Edit]) -> Change {
  Change { id: "change", base, edits: copy proposals }
}

test "a change can't be based on a revision that doesn't exist yet" {
  expect work_out(theater_plan(), change_of(2, [])) fails e and e.code == "unknown_base"
}

test "a change that would overfill a plan is refused" {
  devices = List.filled_by(101, number => add_device("{number}", Device {}))
  expect work_out(Plan.empty(), change_of(0, devices[..100])) succeeds
  expect work_out(Plan.empty(), change_of(0, devices)) fails e and e.code == "plan_full"

  strays = List.filled(1000, connect("stray", "nowhere.out", "tv.in1"))
  (full, _) = work_out(Plan.empty(), change_of(0, strays))
  expect work_out(full, change_of(1, strays[..1])) fails e and e.code == "plan_full"
}

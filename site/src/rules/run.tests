// The whole school, just in front of one of the matinee's hoops or just behind it.
fn school_at(hoop: Int, offset: F64) -> List<Swimmer> {
  gate = Show.matinee.hoops()[hoop]
  List.filled(school_size, Swimmer { position: gate.center + gate.facing * offset })
}

fn pass(edit run: Run, hoop: Int) { run.watch(school_at(hoop, -2.0), school_at(hoop, 2.0)) }

test "a run ends as soon as the whole school is home" {
  var run = Run(:matinee, :rehearsal)
  for hoop in 0..3 {
    expect not run.is_over()
    pass(edit run, hoop)
  }

  expect run.is_over() and run.tally.total() == 200
}

test "a fish that comes through after the bell doesn't count" {
  var run = Run(:matinee, :parade)
  pass(edit run, 0)
  pass(edit run, 1)
  waiting = school_at(2, -2.0)
  for _ in 2..40 * 30 - 1 { run.watch(waiting, waiting) }
  expect run.seconds_left() == 1
  run.watch(waiting, waiting)
  pass(edit run, 2)
  expect run.is_over() and run.tally.through(2) == 200 and run.tally.total() == 0
}

part of run

// Scenes that are alike play alike, which is why the solver need only try one of them.
pub proof fn runs_alike(a: Scene, b: Scene, move: Move, a_run: Run, b_run: Run) {
  require a.is_like(b) and accepted_run(a, move) == a_run
  require plan(b, move) returns _ and plan(b, move) == b_run
  claim b_run.refusal is none and a_run.end().is_like(b_run.end())
  claim a_run.gets_toy() == b_run.gets_toy()

  way = move.way
  prove plan(a, move) == a_run and a_run.refusal is none

  // She isn't blocked, since her next cartwheel would have been like the other run's.
  all_steps_alike(a_run.steps, b_run.steps, way)
  if b_run.steps.size < a_run.steps.size {
    last = b_run.steps.size - 1
    cartwheels_alike(a_run.steps[last], b_run.steps[last], a_run.steps[last + 1], way)
  }

  prove b_run.steps.size == a_run.steps.size

  // Nor is she hit, since the next quarter would have been as safe as the other run's.
  all_quarters_alike(a_run.quarters, b_run.quarters, way.room_spin)
  if b_run.quarters.size < a_run.quarters.size {
    safe_alike(a_run.quarters[b_run.quarters.size - 1], b_run.end(), way.room_spin)
  }

  prove b_run.refusal is none

  reaches_alike(a_run.end(), b_run.end())
  prove every i in 0..a_run.steps.size {
    a_run.steps[i].can_reach_toy() == b_run.steps[i].can_reach_toy()
  }
}

proof fn all_steps_alike(a: [Scene], b: [Scene], way: Way) {
  require 1 <= b.size <= a.size and a[0].is_like(b[0])
  require every i in 1..a.size { a[i].is_cartwheel_after(a[i - 1], way) }
  require every i in 1..b.size { b[i].is_cartwheel_after(b[i - 1], way) }
  claim every i in 0..b.size { a[i].is_like(b[i]) }

  last = b.size - 1
  if last > 0 {
    all_steps_alike(a, b[..last], way)
    cartwheels_alike(a[last - 1], b[last - 1], a[last], way)
  }
}

proof fn all_quarters_alike(a: [Scene], b: [Scene], spin: Spin) {
  require 1 <= b.size <= a.size and a[0].is_like(b[0])
  require every i in 1..a.size {
    a[i - 1].can_work_out(spin) and a[i].is_quarter_after(a[i - 1], spin)
  }

  require every i in 1..b.size {
    b[i - 1].can_work_out(spin) and b[i].is_quarter_after(b[i - 1], spin)
  }

  claim every i in 0..b.size { a[i].is_like(b[i]) }

  last = b.size - 1
  if last > 0 {
    all_quarters_alike(a, b[..last], spin)
    quarters_alike(a[last - 1], b[last - 1], a[last], b[last], spin)
  }
}

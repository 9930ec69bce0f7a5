import ./fixtures { part_of }

// Takes the bars as (passage, offset), and returns the marks as (passage, offset, time, detail).
fn marks_along(music: Str, bars: [(Size, Size)]) -> List<(Size, Size, Int, Text)> {
  oboe = part_of(music)
  visits = route.visits(oboe, bars.map(((passage, offset)) => Bar { passage, offset }))
  found = translate(oboe, visits)
  recounts = found.recounts.map((at, bars_left) => (at, "count {bars_left}"))
  jumps = found.directions.map(
    (at, said) => (at, said.move.destination().map(to => "to {oboe.bar_name(to)}") else "stop")
  )
  (recounts + jumps).map(((at, detail)) => (at.spot.passage, at.spot.offset, at.time, detail))
}

test "an uncut part needs no marks" {
  expect marks_along("|: 1 rest 2-3 :|", [(0, 0), (1, 0), (1, 1), (0, 0), (1, 0), (1, 1)])
    .is_empty()
}

test "a jump is marked for the time that it's needed" {
  expect marks_along("|: 1-3 :|", [(0, 0), (0, 1), (0, 2), (0, 0), (0, 2)]) == [(0, 0, 2, "to 3")]
  expect marks_along("|: 1-2 :|", [(0, 0), (0, 1)]) == [(0, 1, 1, "stop")]
}

test "going back partway counts as taking the repeat" {
  expect marks_along("|: 1-2 :|", [(0, 0), (0, 1), (0, 1)]) == [(0, 1, 1, "to 2")]
}

test "a cut inside a rest only changes its count" {
  expect marks_along("rest 1-4 5", [(0, 0), (0, 3), (1, 0)]) == [(0, 0, 1, "count 2")]
  expect marks_along("|: rest 1-4 :|", [(0, 0), (0, 1), (0, 1), (0, 2), (0, 3)])
    == [(0, 0, 1, "count 2"), (0, 0, 2, "count 3")]
}

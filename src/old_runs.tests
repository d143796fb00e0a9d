// Don't bring these figures up to date with share/cycles.stet. They're what the old loads ran on.
test "a run that was saved with only its letter keeps the figures of its day" {
  started = Signature { by: :member("tess"), at: Moment.epoch() }
  (ready_at, opened) = (started.at + 30h, Signature { by: :member("ruth"), at: started.at + 31h })
  runs = CycleV1.all.map(cycle => RunV1 { cycle, ready_at, started, opened }.with_figures())
  for run in runs {
    expect (run.ready_at, run.started, run.opened) == (ready_at, started, some(opened))
    expect run.cycle.heats == Heats { annealing_point: 510, strain_point: 370, room_heat: 30 }
  }

  expect runs
      .map(run => run.cycle)
      .map(it => "{it.label} {it.up_to} mm: {it.soak} {it.slow_cool} {it.final_cool}")
    == [
      "A 6 mm: 1 2 5",
      "B 12 mm: 2 3 7",
      "C 19 mm: 3 5 8",
      "D 25 mm: 4 7 9",
      "E 38 mm: 6 12 12",
      "F 50 mm: 8 20 16",
      "G 75 mm: 12 36 24",
      "H 100 mm: 16 60 32",
    ]
}

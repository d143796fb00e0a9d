pub fn lettered(label: Str) -> Cycle {
  copy (all.first_where(cycle => cycle.label == label) else panic("the table has no such row"))
}

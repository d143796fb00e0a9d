// The studio's cooling table, as it hangs on the wall.
import fields
import extra/data_table
import ../../share/cycles { Cycle, heats }
import ../../share/units
import ./layout { Shell }

data CycleRow {
  cycle: Text,
  thickness: Text,
  soak: Text,
  slow_cool: Text,
  final_cool: Text,
  total: Text,
}

CycleRow is fields.Fields

fn row_for(cycle: Cycle) -> CycleRow {
  thinner = cycles.all.last_where(other => other.up_to < cycle.up_to)
  CycleRow {
    cycle: "Cycle {cycle.label}",
    thickness: "{(thinner?.up_to else 0) + 1} to {units.mm(cycle.up_to)}",
    soak: units.hours(cycle.soak),
    slow_cool: units.hours(cycle.slow_cool),
    final_cool: units.hours(cycle.final_cool),
    total: units.hours(cycle.hours()),
  }
}

view CyclesScreen() at "/cycles" in Shell {
  live columns = [
    data_table.column("cycle", "Cycle", sortable: false),
    data_table.column("thickness", "Thickest part", sortable: false),
    data_table.column(
      "soak",
      "Soak at {units.degrees(heats.annealing_point)}",
      sortable: false,
      numeric: true,
    ),
    data_table.column(
      "slow_cool",
      "Down to {units.degrees(heats.strain_point)}",
      sortable: false,
      numeric: true,
    ),
    data_table.column(
      "final_cool",
      "Down to {units.degrees(heats.room_heat)}",
      sortable: false,
      numeric: true,
    ),
    data_table.column(
      "total",
      "Door shut for",
      sortable: false,
      numeric: true,
      cell_class: "total",
    ),
  ]
  live table = data_table.table(cycles.all.map(row_for), row => row.cycle, @columns)

  <title>"The cooling table"</title>
  <hgroup>
    <h1>"The cooling table"</h1>
    <p>"The thickest piece in an oven decides the cycle for everything in it."</p>
  </hgroup>
  <div class="card">
    <data_table.Table table={@table} label="The cooling table" class="paper-table"/>
  </div>
  <p class="muted">
    "Measure the thickest solid part, which is often the base or a stem, and type the reading as it is. "
    "The book shows the nearest millimetre, but glass that's at all over a row's limit takes the next cycle."
  </p>
}

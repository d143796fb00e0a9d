// The studio's cooling table, as it hangs on the wall.
import fields
import extra/data_table
import ../../share/cycles { Cycle, heats }
import ./layout { Shell }

data CycleRow {
  cycle: Text,
  thickness: Text,
  soak: Text,
  slow_cool: Text,
  final_cool: Text,
  total: Text,
}

CycleRow is fields.Fields

fn row_for(cycle: Cycle) -> CycleRow {
  thinner = cycles.all.last_where(other => other.up_to < cycle.up_to)
  CycleRow {
    cycle: "Cycle {cycle.label}",
    thickness: "{(thinner?.up_to else 0) + 1} to {cycle.up_to} mm",
    soak: "{cycle.soak} h",
    slow_cool: "{cycle.slow_cool} h",
    final_cool: "{cycle.final_cool} h",
    total: "{cycle.hours()} h",
  }
}

view CyclesScreen() at "/cycles" in Shell {
  live columns = [
    data_table.column("cycle", "Cycle", sortable: false),
    data_table.column("thickness", "Thickest part", sortable: false),
    data_table.column("soak", "Soak at {heats.annealing_point} °C", sortable: false, numeric: true),
    data_table.column(
      "slow_cool",
      "Down to {heats.strain_point} °C",
      sortable: false,
      numeric: true,
    ),
    data_table.column("final_cool", "Down to {heats.room_heat} °C", sortable: false, numeric: true),
    data_table.column(
      "total",
      "Door shut for",
      sortable: false,
      numeric: true,
      cell_class: "total",
    ),
  ]
  live table = data_table.table(cycles.all.map(row_for), row => row.cycle, @columns)

  <title>"The cooling table"</title>
  <hgroup>
    <h1>"The cooling table"</h1>
    <p>"The thickest piece in an oven decides the cycle for everything in it."</p>
  </hgroup>
  <div class="card">
    <data_table.Table table={@table} label="The cooling table" class="paper-table"/>
  </div>
  <p class="muted">
    "Measure the thickest solid part, which is often the base or a stem, and round up to the next millimetre."
  </p>
}

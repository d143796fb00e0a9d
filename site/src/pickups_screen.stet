// Every promised pickup, earliest first, wherever its piece is.
import extra/data_table
import ../../share/sheet { NotesSoFar }
import ../../src/pickups { Mark, Pickup }
import ./layout { Shell }
import ./note_forms { Begun, NoteButtons, NoteDialog, Subject }
import ./wording

view PickupsScreen() at "/pickups" in Shell {
  live page = await Server.pickups.list()
  live columns = [
    data_table.column("promise", "Promised", sortable: false, cell_class: "wrap"),
    data_table.column("blower", "Blower", sortable: false, cell_class: "wrap"),
    data_table.column("title", "Piece", sortable: false, cell_class: "wrap"),
    data_table.column("oven", "Where", sortable: false, cell_class: "wrap"),
    data_table.column("notes", "Write a note", cell_class: "wrap", has_data: false),
  ]
  live table = data_table.table(@page.rows, row => row.id.row_key(), @columns)
  var begun: Begun? = none

  <title>"Pickups"</title>
  <hgroup>
    <h1>"Pickups"</h1>
    <p>"A promise stays here until its piece is collected, or it's dropped."</p>
  </hgroup>
  <div class="card stack">
    <data_table.Table
      table={@table}
      label="Pickups"
      empty="Nothing is promised."
      class="paper-table"
    >
      view cell(row, field) {
        <Cell row={row} field={field} now={@page.now} begun={edit @begun}/>
      }
    </data_table.Table>
    if not @page.rows.is_empty() { <data_table.Footer table={@table}/> }
  </div>
  <NoteDialog begun={edit @begun} now={@page.now}/>
}

view Cell(row: Pickup, field: Str, now: Moment, edit begun: Begun?) {
  match field {
    "promise" => <div>
      <span class="promised sentence">{wording.when(row.promise, now)}</span>
      if row.mark is some(mark) { <MarkBadge mark={mark}/> }
    </div>
    "blower" => "{row.blower}"
    "title" => <a href="/loads/{row.id.load_id}">{row.title}</a>
    "oven" => <span class="where">{whereabouts(row, now)}</span>
    else => <NoteButtons subject={subject_of(row)} kinds={row.may_note} begun={edit @begun}/>
  }
}

view MarkBadge(mark: Mark) {
  <div class="mark">
    match mark {
      :cracked(why) => <Lost label="Cracked" why={why}/>
      :taken_out(why) => <Lost label="Taken out" why={why}/>
      :late => <span class="badge danger">"Late"</span>
      :overdue => <span class="badge warning">"Overdue"</span>
    }
  </div>
}

view Lost(label: Str, why: Str) {
  <span class="badge danger">{label}</span>
  " "
  <small>{why}</small>
}

fn whereabouts(row: Pickup, now: Moment) -> Text {
  if row.ready_at is some(ready_at) {
    when = wording.when(ready_at, now)
    if row.place is :waiting { return "In {row.oven}, not started, due to open {when}" }
    return if now < ready_at {
      "In {row.oven}, opens {when}"
    } else {
      "In {row.oven}, cool since {when}"
    }
  }

  match row.place {
    :on_rack => "On the rack"
    :taken_out(_) => "Out of {row.oven}"
    else => "Off the rack"
  }
}

fn subject_of(row: Pickup) -> Subject {
  Subject {
    seen: NotesSoFar { id: row.id, count: row.note_count },
    name: wording.owned(row.title, row.blower, row.is_mine),
    ready_at: row.ready_at,
  }
}

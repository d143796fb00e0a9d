// A blower's own pieces, and when each can be had.
import extra/data_table
import ../../share/units
import ../../src/my_pieces { MyPiece }
import ./layout { Shell }
import ./load_facts { Stamped }
import ./wording

view MyPiecesScreen() at "/mine" in Shell {
  live mine = await Server.my_pieces.recent()
  live columns = [
    data_table.column("title", "Piece", cell_class: "wrap"),
    data_table.column("thickness", "Thickest"),
    data_table.column("oven", "Oven"),
    data_table.column("stamp", "Stage", cell_class: "wrap"),
    data_table.column("logged_at", "Logged"),
    data_table.column("ready_at", "Cool", cell_class: "wrap"),
    data_table.column("pickup", "Promised", cell_class: "wrap"),
  ]
  live table = data_table.table(
    @mine.pieces,
    piece => piece.id.row_key(),
    @columns,
    default_sort: "-logged_at",
  )
  live late =
    @mine.pieces.count(piece => piece.is_late and piece.stamp is :loading | :cooling | :cooled)

  <title>"Your pieces"</title>
  <header>
    <hgroup>
      <h1>"Your pieces"</h1>
      <p>
        "These are your latest, and all that are still in an oven or on Pickups. The daybook has the rest."
      </p>
    </hgroup>
    <a class="button primary" href="/log">"Log a piece"</a>
  </header>
  if @late > 0 {
    <p class="caution">"{@late.with_noun("piece", "pieces")} won't be cool in time for pickup."</p>
  }
  <div class="card stack">
    <data_table.Table
      table={@table}
      label="Your pieces"
      empty="You haven't logged a piece yet."
      class="paper-table"
    >
      view cell(piece, field) { <Cell piece={piece} field={field} now={@mine.now}/> }
    </data_table.Table>
    if not @mine.pieces.is_empty() { <data_table.Footer table={@table}/> }
  </div>
}

view Cell(piece: MyPiece, field: Str, now: Moment) {
  match field {
    "title" => <a class="row-link" href="/loads/{piece.id.load_id}">{piece.title}</a>
    "thickness" => "{units.mm(piece.thickness)}"
    "oven" => "{piece.oven}"
    "stamp" => <div>
      <Stamped stamp={piece.stamp}/>
      if piece.taken_out is some(it) {
        " "
        <small class="why">"by {it.by}: {it.why}"</small>
      }
    </div>
    "logged_at" => "{wording.day(piece.logged_at, now)}"
    "ready_at" => if piece.ready_at is some(ready_at) { "{wording.when(ready_at, now)}" }
    else => {
      if piece.pickup is some(pickup) { "{wording.when(pickup, now)} " }
      if piece.is_late { <span class="badge danger">"Late"</span> }
    }
  }
}

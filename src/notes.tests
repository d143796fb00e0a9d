import json
import tasks
import test_tabs { css }
import server/scenarios { anonymous, kill, start, wait }
import ../share/note { NoteKind, Place }
import ../share/samples { march, piece_of }
import ../share/sheet { EntryId }
import ./clients { signed_in }
import ./sheets
import ./studio {
  Studio, correct, log, on_monday_evening, strike_out, take_out, tumbler, vase, weight, write_note,
}

with scenarios

// Gives Ann a piece that's promised and is in this place, and returns its entry.
fn Studio.piece_in(self, place: Place) -> EntryId {
  if place is :waiting | :taken_out(_) {
    log(@ann, @ember, piece_of("Jug", 4, pickup: march(5, "12:00")))
    if place is :taken_out(why) { take_out(@tess, @ember, 0, why) }
    return EntryId { load_id: @ember, position: 0 }
  }

  if place is not :in_oven { @open_on_wednesday() }
  if place is :collected { write_note(@ann, @bertha, vase, :collected) }
  if place is :cracked(why) { write_note(@ann, @bertha, vase, :cracked(why)) }
  EntryId { load_id: @bertha, position: vase }
}

test "a piece is offered, and takes, just the notes that suit where it is" {
  set_time_limit(2m)
  on_monday_evening(studio => {
    (place, suited): (Place, List<NoteKind>) = each(
      (:waiting, []),
      (:in_oven, [:promise, :drop]),
      (:on_rack, [:promise, :drop, :collect, :crack]),
      (:collected, [:put_back]),
      (:cracked("Dropped"), [:drop, :put_back]),
      (:taken_out("Fell"), [:drop]),
    )

    id = studio.piece_in(place)
    news: News =
      each(:promised(march(6, "10:00")), :dropped, :collected, :cracked("Why"), :put_back)
    before = studio.sheet(id.load_id)
    line = before.lines[id.position]
    expect line.place == place and line.may_note == suited
    if suited.has(news.kind()) {
      write_note(studio.ann, id.load_id, id.position, news)
      after = studio.sheet(id.load_id)
      expect after.lines[id.position].notes.map(it => it.news)
        == line.notes.map(it => it.news) + [news]
      expect after.schedule == before.schedule and after.lines[id.position].piece == line.piece
    } else {
      expect write_note(studio.ann, id.load_id, id.position, news) fails e and e.kind is :invalid
      expect studio.sheet(id.load_id) == before
    }
  })
}

test "a note is by the piece's blower, a technician or an admin, in their own name" {
  on_monday_evening(studio => {
    expect studio.bo.send(Server.sheets.one(studio.bertha)).sheet.lines
        .map(line => line.may_note.size)
      == [0, 0, 1]
    expect write_note(studio.bo, studio.bertha, tumbler, :dropped) fails e and e.kind is :forbidden
    expect write_note(studio.tess, studio.bertha, 3, :dropped) fails e and e.kind is :not_found
    expect anonymous().send(Server.notes.write(studio.unnoted(tumbler), :dropped)) fails e
      and e.kind is :signed_out

    (writer, name) = each((studio.ann, "Ann"), (studio.tess, "Tess"), (signed_in("admin"), "Admin"))
    write_note(writer, studio.bertha, tumbler, :dropped)
    kill()
    start([])
    [only] = studio.sheet(studio.bertha).lines[tumbler].notes else panic("there's one note")
    expect only.written.name == name and only.written.at.round_down(1m) == march(1, "18:00")
  })
}

// What a writer saw of one of Bertha's pieces before it had any notes.
fn Studio.unnoted(self, position: Size) -> Seen<NotesSoFar> {
  Seen.of(NotesSoFar { id: EntryId { load_id: @bertha, position }, count: 0 })
}

test "a new promise is in the coming year, isn't the present one, and isn't before the opening" {
  on_monday_evening(studio => {
    (ann, bertha) = (studio.ann, studio.bertha)
    for (at, refusal) in [
      (march(2, "23:59"), "That's before its oven can be opened."),
      (march(4, "10:00"), "That's the time that it's promised for already."),
      (march(3, "00:00") + 24h * 366, "That pickup is over a year away. Check the date."),
    ] {
      expect write_note(ann, bertha, vase, :promised(at)) fails e and e.message == refusal
    }

    // The entry's own time may be promised again, once it isn't the present one.
    for news in [News.promised(march(3, "00:00")), :promised(march(4, "10:00")), :dropped] {
      write_note(ann, bertha, vase, news)
    }

    expect write_note(ann, bertha, vase, :dropped) fails e
      and e.message == "That piece has no promise to drop."
    write_note(ann, bertha, vase, :promised(march(4, "10:00")))
    studio.open_on_wednesday()
    expect write_note(ann, bertha, vase, :promised(march(3, "08:59"))) fails e
      and e.message == "That pickup time has already passed."
    expect studio.sheet(bertha).lines[vase].promise == march(4, "10:00")
  })
}

test "an entry that its blower has struck through takes no notes" {
  on_monday_evening(studio => {
    for _ in 0..2 {
      log(studio.bo, studio.ember, piece_of("Jug", 4, pickup: march(5, "12:00")))
    }

    strike_out(studio.bo, studio.ember, 0)
    correct(studio.bo, studio.ember, 1, piece_of("Jug", 5, pickup: march(5, "12:00")))
    studio.start(studio.ember)
    expect write_note(studio.bo, studio.ember, each(0, 1), :dropped) fails e
      and e.message == "That entry takes no notes."
  })
}

// A typed call can't hold a reason that breaks its `where`.
test "the reason for a crack follows the rules for a title" {
  on_monday_evening(studio => {
    studio.open_on_wednesday()
    for why in ["", "   ", "é".repeat(61), "Punty\u{202e}", "é".repeat(60)] {
      body = json.fill(
        `{"seen": {"id": {"load_id": ?, "position": 1}, "count": 0}, "news": {"cracked": ?}}`,
        studio.bertha,
        why,
      )
      expect studio.tess.post("/_calls/notes/write", body).status()
        == if why.char_count() == 60 { 200 } else { 400 }
    }
  })
}

test "a note is refused if that piece has had another since, but not if another piece has" {
  on_monday_evening(studio => {
    studio.open_on_wednesday()
    cracking = Server.notes.write(studio.unnoted(vase), :cracked("Checked at the punty"))
    other = each(vase, weight)
    write_note(studio.tess, studio.bertha, other, :collected)
    write_note(studio.tess, studio.bertha, other, :put_back)
    if other == vase {
      expect studio.ann.send(cracking) fails e
        and e.message.contains("another note since you began")
      expect studio.sheet(studio.bertha).lines[vase].place is some(:on_rack)
    } else {
      studio.ann.send(cracking)
      expect studio.sheet(studio.bertha).lines[vase].place == some(:cracked("Checked at the punty"))
    }
  })
}

test "of three notes on a piece that come at once, just one goes through" {
  on_monday_evening(studio => {
    studio.open_on_wednesday()
    racers = [
      studio.ann.new_call(Server.notes.write(studio.unnoted(vase), :collected)),
      studio.tess.new_call(Server.notes.write(studio.unnoted(vase), :cracked("Dropped"))),
      signed_in("admin").new_call(Server.notes.write(studio.unnoted(vase), :dropped)),
      studio.bo.new_call(Server.notes.write(studio.unnoted(weight), :collected)),
    ]

    simulate(only: [], () => {
      statuses = tasks.map_index(4, i => racers[i].send().status())
      lines = studio.sheet(studio.bertha).lines
      expect statuses[..3].sorted() == [200, 400, 400] and statuses[3] == 200
      expect lines.map(line => line.notes.size) == [0, 1, 1]
      expect (statuses.find(200), lines[vase].place, lines[vase].promise) is (
        some(0),
        some(:collected),
        some(_),
      )
        | (some(1), some(:cracked(_)), some(_))
        | (some(2), some(:on_rack), none)
    })
  })
}

test "all that shows a pickup goes by the latest promise, but the entry keeps its words"
    with test_tabs {
  on_monday_evening(studio => {
    (summary, mine) = (studio.ann.open_tab("/"), studio.ann.open_tab("/mine"))
    page = studio.ann.open_tab("/loads/{studio.bertha}")
    expect summary.count(css(".late-pickups li, .lane .late")) == 2
    expect page.is_visible("Late for pickup") and mine.is_visible("Late")

    (news, shown): (News, Text) =
      each((:promised(march(3, "00:00")), "Wednesday at 12:00 AM"), (:dropped, ""))
    write_note(studio.ann, studio.bertha, tumbler, news)
    wait(3s)
    expect summary.count(css(".late-pickups, .lane .late")) == 0
    expect summary.count(css(".lane .pickup[cx='66.7%']")) == if news is :dropped { 0 } else { 1 }
    expect page.count(css(".late-pickups, .badge.danger")) == 0
    expect page.texts(css(".words"))[0]
      == "Tumbler, 4 mm by Ann, small, promised for tomorrow at 10:00 AM"
    expect mine.count(css(".caution, .badge.danger")) == 0
    expect mine.texts(css("tbody td:last-child")).sorted()
      == [shown, "Thursday at 10:00 AM"].sorted()
  })
}

import server/scenarios { wait }
import ../share/samples { bertha }
import ./clients { joined, signed_in }
import ./main { play }
import ./ovens
import ./pickups
import ./sheets
import ./studio { strike_out, write_note }

with scenarios

test "the sample day loads at any hour, and nobody can strike out its entries as their own" {
  play(() => {
    admin = signed_in("admin")
    wait(each(0h, 14h, 16h))
    admin.send(Server.sample_day.fill())
    sheets = admin.send(Server.sheets.summary()).sheets
    expect sheets.map(sheet => sheet.oven)
      == ["Big Bertha", "The Vault", "Little Ember", "Old Faithful"]
    expect sheets.map(sheet => sheet.schedule?.cycle.label)
      == [some("C"), some("G"), some("B"), some("E")]
    expect sheets[3].stage is :cooling
    expect strike_out(admin, sheets[0].id, 0) fails e and e.kind is :forbidden
  })
}

test "the sample day has a collected piece, a cracked one with a promise, and one on the rack" {
  play(() => {
    admin = signed_in("admin")
    admin.send(Server.sample_day.fill())
    rows = admin.send(Server.pickups.list()).rows
    [stein] = rows.filter(row => row.ready_at is none) else panic("one has left its oven")
    expect (stein.title, stein.mark) == ("Beer stein", some(:cracked("Checked at the handle")))
    expect rows.size == 11
    expect admin.send(Server.sheets.one(stein.id.load_id)).sheet.lines.map(line => line.place)
      == [some(:collected), some(:cracked("Checked at the handle")), some(:on_rack)]
    write_note(admin, stein.id.load_id, 2, :collected)
  })
}

test "only a technician loads the sample day, and only into a blank book" {
  play(() => {
    expect joined("ann").send(Server.sample_day.fill()) fails e and e.kind is :forbidden
    admin = signed_in("admin")
    _ = admin.send(Server.ovens.add(bertha()))
    expect admin.send(Server.sample_day.fill()) fails e
      and e.message == "The sample day only goes into a blank book."
  })
}

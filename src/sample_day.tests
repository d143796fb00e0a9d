import server/scenarios { wait }
import ./account { joined, signed_in }
import ./main { play }
import ./ovens { bertha }
import ./sheets
import ./studio { strike_out }

with scenarios

test "the sample day loads at any hour, and nobody can strike out its entries as their own" {
  play(() => {
    admin = signed_in("admin")
    wait(each(0h, 14h, 16h))
    admin.send(Server.sample_day.fill())
    sheets = admin.send(Server.sheets.summary()).sheets
    expect sheets.map(sheet => sheet.oven)
      == ["Big Bertha", "The Vault", "Little Ember", "Old Faithful"]
    expect sheets.map(sheet => sheet.schedule?.cycle.label)
      == [some("C"), some("G"), some("B"), some("E")]
    expect sheets[3].stage is :cooling
    expect strike_out(admin, sheets[0].id, 0) fails e and e.kind is :forbidden
  })
}

test "only a technician loads the sample day, and only into a blank book" {
  play(() => {
    expect joined("ann").send(Server.sample_day.fill()) fails e and e.kind is :forbidden
    admin = signed_in("admin")
    _ = admin.send(Server.ovens.add(bertha()))
    expect admin.send(Server.sample_day.fill()) fails e
      and e.message == "The sample day only goes into a blank book."
  })
}

import calls { Edit, Seen }
import server/access_test { Customer }
import server/scenarios { TestClient, anonymous, wait }
import server/two_worlds
import ../share/note { News }
import ../share/samples { march, piece_of, setup_of }
import ../share/sheet { Sheet }
import ./clients { invited, joined, signed_in }
import ./main { play }
import ./ovens
import ./people
import ./runs
import ./sample_day
import ./sheets
import ./studio { correct, log, strike_out, take_out, write_note }

// This fails if a user can see or change what's another's, or use what's only for staff. It finds
// each export by itself. What the app is meant to share is listed here.
test "each route keeps users apart" with scenarios {
  set_time_limit(5m)
  access_test.run(play, set_up_users, [
    :shared("/_calls/account/join"),
    :shared("/_calls/reset/*"),
    :shared("/_calls/sheets/*"),
    :shared("/_calls/daybook/page"),
    :shared("/_calls/pickups/*"),
    :shared("/_calls/entries/log"),
    :shared_input("/_calls/entries/correct", "to.load_id"),
  ])
}

// The test above lets a `:shared` route send anything. This one plays a scene twice, changing only
// a secret, and fails if any route then sends an outsider something different.
test "only staff can tell what a member's email address is" with scenarios {
  set_time_limit(5m)
  two_worlds.run(play, worlds => {
    (admin, (bo, _)) = (signed_in("admin"), invited("bo"))
    _ = worlds.secretly_either(
      owner: admin,
      outsiders: [bo, anonymous()],
      () => admin.post_call(Server.people.invite("Ann", "ann@example.com", :blower)),
      () => admin.post_call(Server.people.invite("Ann", "amy@example.com", :blower)),
    )

    // The test can't find a way to make these calls work, so the outsiders try them here.
    setup = setup_of("Bertha", 12, 100, 18)
    oven_id = admin.send(Server.ovens.add(setup))
    for outsider in [bo, anonymous()] {
      _ = outsider.post_call(Server.sample_day.fill())
      _ = outsider.post_call(Server.ovens.add(setup))
      _ = outsider.post_call(Server.ovens.change(oven_id, Edit.of(setup, setup)))
    }
  })
}

// List what a lower role may use after `except`, so that a route that's added later is refused too.
const only_for_admins = """
  /_calls/people/* except /_calls/people/list /_calls/people/invite /_calls/people/withdraw
  /_calls/people/set_disabled
  """

// This is called for each of two users, on one server. If the test can't make an export work, it
// prints a line to add here, and a release waits for that.
fn set_up_users(name: Str) -> Customer {
  (user, signed_out, admin) = (joined(name), joined("old-{name}"), signed_in("admin"))
  expect signed_out.post("/_calls/sign_out", "").status() == 204
  ((clerk, _), (leaver, leaver_id)) =
    (invited("clerk-{name}", :technician), invited("left-{name}", :technician))
  setup = setup_of(name, 12, 100, 18)
  oven_id = admin.send(Server.ovens.add(setup))
  _ = admin.send(Server.ovens.change(oven_id, Edit.of(setup, setup_of(name, 16, 100, 18))))
  follow_to_the_rack(user, clerk, name)
  load_id = newest_sheet(user).id
  log(user, load_id, piece_of(name, 5))
  correct(user, load_id, 0, piece_of(name, 6))
  log(user, load_id, piece_of(name, 7))
  strike_out(user, load_id, 2)
  log(user, load_id, piece_of(name, 8))
  take_out(clerk, load_id, 3)
  Customer {
    people: [user],
    staff: [copy admin, copy clerk],  // They may see every user's data.
    staff_only: [
      "/_calls/people/*", "/_calls/ovens/*", "/_calls/runs/*", "/_calls/sample_day/*",
      "/_calls/entries/take_out",
    ],
    refused: [(signed_out, "/_calls/account/my_name"), (clerk, only_for_admins)],
    leavers: [(leaver, admin.new_call(Server.people.set_disabled(leaver_id, true)))],
  }
}

fn newest_sheet(user: TestClient) -> Sheet {
  user.send(Server.sheets.summary()).sheets.last() else panic("there's no oven")
}

// Runs the newest oven with a piece of the user's, and writes every kind of note on that.
fn follow_to_the_rack(user: TestClient, technician: TestClient, name: Str) {
  load_id = newest_sheet(user).id
  log(user, load_id, piece_of(name, 5, pickup: march(9, "12:00")))
  technician.send(Server.runs.start(Seen.of(newest_sheet(user).contents())))
  wait(9h)
  technician.send(Server.runs.open(load_id))
  for news in [
    News.dropped,
    :promised(march(8, "12:00")),
    :collected,
    :put_back,
    :cracked(name),
    :put_back,
  ] {
    write_note(user, load_id, 0, news)
  }
}

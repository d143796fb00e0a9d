import test_tabs { css }
import tzdata
import server/scenarios
import ../share/samples { march, piece_of, setup_of }
import ./forms { describe }
import ./ovens
import ./sheets
import ./studio { in_studio, log }

fn start_for(usual: Str, now: Moment, zone_name: Str = "UTC") -> Moment {
  of_day = time.TimeOfDay.parse(usual) else panic("that isn't a time")
  expected_start(of_day, now, tzdata.load(zone_name) else panic("that isn't a zone"))
}

test "a load is expected to start at the usual time, or soon if that has passed" {
  expect start_for("18:00", march(1, "09:00")) == march(1, "18:00")
  expect start_for("18:05", march(1, "18:04")) == march(1, "18:05")
  expect start_for("18:00", march(1, "18:01")) == march(1, "18:15")
  expect start_for("18:00", march(2, "00:01")) == march(2, "18:00")
}

test "the usual time is by the studio's clock, even on the day that it changes" {
  expect start_for("18:00", march(2, "01:00"), "America/Los_Angeles") == march(2, "02:00")
  expect start_for("18:00", march(28, "09:00"), "Europe/London") == march(28, "17:00")
  expect start_for("01:30", march(28, "00:10"), "Europe/London") == march(28, "01:30")
}

test "a start is expected soon for six hours after its usual time, and then at the next one" {
  expect start_for("18:00", march(1, "23:50")) == march(2, "00:00")
  expect start_for("18:00", march(2, "00:00")) == march(2, "18:00")
  expect start_for("16:00", march(1, "21:50")) == march(1, "22:00")
  expect start_for("16:00", march(1, "22:01")) == march(2, "16:00")
  expect start_for("23:30", march(2, "00:10")) == march(2, "00:15")
  expect start_for("23:30", march(2, "05:31")) == march(2, "23:30")
}

test "a late start is expected for six real hours, on a night when the clocks go forward" {
  expect start_for("23:30", march(28, "05:29"), "Europe/London") == march(28, "05:30")
  expect start_for("23:30", march(28, "05:30"), "Europe/London") == march(28, "22:30")

  // Nuuk skips from 23:00 on Saturday to midnight, so Saturday's start comes on Sunday.
  expect start_for("23:30", march(28, "01:10"), "America/Nuuk") == march(28, "01:30")
}

test "on the calendar's last day, a start is expected soon once its usual time has gone" {
  morning = time.parse("9999-12-31T09:01:00Z") else panic("that isn't a time")
  expect start_for("18:00", morning) == morning + 8h + 59m
  expect start_for("01:00", morning) == morning + 14m
}

// Kathmandu's midnight isn't on one of UTC's hours.
test "an expected start goes only by the time since the usual one, whatever the hour of the day" (
  minute: u16,
  is_far_east: Bool,
) {
  (zone_name, offset) = if is_far_east { ("Asia/Kathmandu", 5h + 45m) } else { ("UTC", 0s) }
  for hour in 0..24 {
    on_the_wall = march(1, "00:00") + 1h * hour + 1m * (minute % 60)
    (usual, last) = ("{time.time_of_day(on_the_wall)}", on_the_wall - offset)
    for since in [1s, 1m * (minute % 1440 + 1), 6h - 1s, 6h, 24h] {
      now = last + since
      expect start_for(usual, now, zone_name)
        == if since < 6h { now.round_up(15m) } else { last + 24h }
    }
  }
}

test "an oven that's usually started at midnight is forecast from the coming one"
    with scenarios, test_tabs {
  in_studio(studio => {
    _ = studio.tess.send(Server.ovens.add(setup_of("Owl", 12, 100, 0)))
    owl = studio.tess.send(Server.sheets.summary()).sheets[2].id
    log(studio.ann, owl, piece_of("Cup", 4, pickup: march(2, "10:00")))
    expect studio.sheet(owl).schedule?.ready_at == march(2, "08:00")

    tab = studio.bo.open_tab("/log?load={owl}")
    describe(tab, "Weight", "25")
    expect tab.texts(css(".outlook > p"))[2].starts_with("Would open tomorrow at 8:00 PM")
    tab.click("Write it in the book")
    expect tab.is_visible(
      "Owl would open tomorrow at 8:00\u{a0}PM, which is too late for Ann's Cup."
    )
  })
}

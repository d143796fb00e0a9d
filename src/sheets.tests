import tzdata
import ./studio { march }

fn start_for(usual: Str, now: Moment, zone_name: Str = "UTC") -> Moment {
  of_day = time.TimeOfDay.parse(usual) else panic("that isn't a time")
  expected_start(of_day, now, tzdata.load(zone_name) else panic("that isn't a zone"))
}

test "a load is expected to start at the usual time, or soon if that has passed" {
  expect start_for("18:00", march(1, "09:00")) == march(1, "18:00")
  expect start_for("18:05", march(1, "18:04")) == march(1, "18:05")
  expect start_for("18:00", march(1, "18:01")) == march(1, "18:15")
  expect start_for("18:00", march(2, "00:01")) == march(2, "18:00")
}

test "the usual time is by the studio's clock, even on the day that it changes" {
  expect start_for("18:00", march(2, "01:00"), "America/Los_Angeles") == march(2, "02:00")
  expect start_for("18:00", march(28, "09:00"), "Europe/London") == march(28, "17:00")
  expect start_for("01:30", march(28, "00:10"), "Europe/London") == march(28, "01:30")
}

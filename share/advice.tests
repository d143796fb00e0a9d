import ./reading { Reading }
import ./samples { lettered }

const start = Moment.epoch()

fn choice(
  name: Str,
  delayed: Int = 0,
  misses_own: Bool = false,
  added: Duration = 0s,
  letter: Str = "A",
) -> Choice {
  line = Line {
    position: 0,
    piece: Piece { title: "Cup", thickness: Reading.whole(3) },
    written: sheet.Signed { name: "Ann", at: start },
  }

  cycle = lettered(letter)
  effect = Effect {
    schedule: Schedule { cycle, ready_at: cycle.ends(start) },
    added_wait: added,
    delayed: List.filled(delayed, line),
    misses_own_pickup: misses_own,
  }

  Choice { load_id: name, oven: name, effect }
}

test "in choosing an oven, others' pickups count most, then the piece's own, then each wait" {
  best_first = [
    choice("quick"),
    choice("slow", letter: "G"),
    choice("holds up others", added: 4h),
    choice("misses its own", misses_own: true),
    choice("delays one", delayed: 1, misses_own: true, added: 9h),
    choice("delays two", delayed: 2),
  ]

  for i in 1..best_first.size {
    (better, worse) = (best_first[i - 1], best_first[i])
    expect better_choice([worse, better], worse.load_id) == better
    expect better_choice([worse, better], better.load_id) is none
  }
}

test "an oven that's only as good isn't suggested, unless the chosen one can't take the piece" {
  expect better_choice([choice("one"), choice("two")], "two") is none
  expect better_choice([choice("one", letter: "H")], "full")?.oven == "one"
  expect better_choice([], "full") is none
}

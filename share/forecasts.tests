import ./cycles { cycle }
import ./dials { clicks, ranking }
import ./search

// Gives a suspect that's blamed for a click at each of those turns.
fn blamed_for(length: Str, turns: [Turn], allowance: Allowance = 0) -> Suspect {
  dial = dials.wrap(length, cycle(length), allowance, clicks(turns))
  expect dial.bunch_size == turns.size
  (names, noises) = ([dial.name], clicks(turns))
  Suspect {
    names,
    cycle: dial.cycle,
    allowance,
    bunch_start: dial.bunch_start,
    noises,
    confidence: :likely,
  }
}

fn in_words(forecast: [List<Int>]) -> Text {
  forecast.map(turns => turns.map(turn => "{turn}").join(" or ")).join(", ")
}

test "a suspect says when to listen next" {
  heard = clicks([2, 9, 17, 24, 32, 39])
  eye = copy search.find(ranking(["7.5"], heard), heard, 0)[0]
  expect in_words(after(39, eye)) == "47, 54, 62" and in_words(after(38, eye)) == "39, 47, 54"
  expect in_words(after(0, eye)) == "2, 9, 17"
}

test "until the edge of a fractional cycle's bunch has been heard, a lap can have two turns" {
  // It goes on to click at 63 7/8, 65 31/32 and 68 1/16.
  wheel = blamed_for("67/32", List.filled_by(30, lap => Turn((34 + lap * 67) / 32)))
  expect in_words(after(61, wheel)) == "63, 65 or 66, 68"
}

test "a lap that's half gone keeps its later turn" {
  wheel = blamed_for("12.1", [5, 17, 29, 41, 53])
  expect in_words(after(65, wheel)) == "66, 77 or 78, 89 or 90"
  expect in_words(after(66, wheel)) == "77 or 78, 89 or 90, 101 or 102"
}

test "a forecast goes on past the counter's highest reading" {
  expect in_words(after(999_999, blamed_for("100000", [5, 100_005, 200_005])))
    == "1000005, 1100005, 1200005"
}

test "on a dial of under two turns, the noises may fit either way round" {
  // It sounds at five turns in six, and the one that it misses may be 1 or 5.
  expect in_words(after(6, blamed_for("1.2", [0, 2, 3, 4, 6]))) == "7 or 8, 8 or 9, 9 or 10"
}

test "with an allowance, a forecast has the turns that it could sound at, and not the late readings" {
  heard: List<Turn> = [5, 17, 29, 41, 53, 65]
  expect in_words(after(65, blamed_for("12", heard, 2)))
    == "75 or 76 or 77, 87 or 88 or 89, 99 or 100 or 101"
  expect in_words(after(78, blamed_for("12", heard + [78], 2)))
    == "88 or 89, 100 or 101, 112 or 113"
  expect in_words(after(91, blamed_for("12", heard + [78, 91], 2))) == "101, 113, 125"
}

test "if the noises fit a wide stretch either way round, the turn in between isn't given" {
  // The stretches that hold remainders 0 and 2 of 4 begin at 0 and at 2.
  expect in_words(after(12, blamed_for("4", [0, 6, 12], 2))) == "14 or 16, 18 or 20, 22 or 24"
}

type Small = Int where 1 <= it <= 12

test "a forecast has just the turns that come first in a stretch that holds the noises" (
  extra_steps: Small,
  steps_per_turn: Small,
  point: Small,
  laps_heard: (Small, Small, Small),
  turns_since: Small,
  lateness: (Allowance, Allowance, Allowance),
) {
  allowance = Allowance(each(0..=2))
  stretch = steps_per_turn + allowance * steps_per_turn
  steps = stretch + extra_steps * each(1, 7)
  heard = [(laps_heard.0, lateness.0), (laps_heard.1, lateness.1), (laps_heard.2, lateness.2)].map(
    ((lap, late)) => Turn((point + lap * steps) / steps_per_turn + min(late, allowance))
  )
  now = Turn((heard.max() else never) + turns_since - 1)
  given = after(now, blamed_for("{steps}/{steps_per_turn}", heard, allowance))
    .flat_map(turns => copy turns)

  var fitting = Set<Int>()
  for turn in now + 1..=(given.max() else never) {
    for start in 0..steps {
      is_first = (turn * steps_per_turn - start).floor_mod(steps) < steps_per_turn
      if is_first and heard.all(at => (at * steps_per_turn - start).floor_mod(steps) < stretch) {
        fitting.add(turn)
      }
    }
  }

  expect Set.of(given) == fitting

  // The part that made the noises goes on sounding, and takes nobody by surprise.
  sounds = List.filled_by(30, lap => (point + lap * steps) / steps_per_turn)
  expect sounds.all(at => at <= now or at > given[given.size - 1] or given.has(at))
}

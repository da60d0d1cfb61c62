import ./cycles { Turn }
import ./dials { clicks, ranking }
import ./search

// Gives what each suspect could also be. Each part is named for its cycle.
fn offered(lengths: [Str], heard: [Noise], allowance: Allowance = 0) -> List<Text> {
  dials = ranking(lengths, heard, allowance)
  named = search.find(dials, heard, allowance)
  named.map(suspect => {
    Alternatives { parts, pairs } = to(suspect, dials, heard, named)
    others = parts + pairs.map(((first, second)) => "{first} and {second}")
    "{suspect.names.join(" or ")}: {others.join(", ")}"
  })
}

test "near parts are offered in ranking order, if their bunches hold every noise" {
  expect offered(["6", "11.9", "12", "12.25", "12.1", "121/10"], clicks([5, 17, 29, 41, 53]))
    == ["12: 12.1, 121/10, 11.9"]
}

test "a part that's a whole turn from the suspect isn't offered" {
  // These are 132 turns apart, so they bunch on all three dials.
  heard = clicks([5, 137, 269, 401, 533])
  expect offered(["11", "12", "132/13"], heard) == ["12: "]
  expect offered(["11", "132/13"], heard) == ["11: 132/13"]
}

test "each pair is offered once, in ranking order, and only if both are multiples" {
  // An 8 clicks from turn 1, and a 12 from turn 5. The 6 has all of the 12's clicks too.
  heard = clicks([1, 5, 9, 17, 25, 29, 33, 41, 49, 53, 57])
  expect offered(["4", "6", "12", "8", "16/2", "24"], heard) == ["4: 8 and 12, 16/2 and 12"]
}

test "a bunch needs three turns, and a click and a scrape at one turn aren't two" {
  heard = clicks([1, 5, 9, 25, 29, 33]) + [Noise { turn: 5, kind: :scrape }]
  expect offered(["4", "8", "12"], heard) == ["4: "]
  expect offered(["4", "8", "12"], heard + clicks([17])) == ["4: 8 and 12"]
}

test "a later suspect has alternatives of its own" {
  heard = clicks(List.filled_by(12, lap => Turn(lap * 7)) + [5, 17, 29, 41, 53])
  expect offered(["7", "12", "12.1"], heard) == ["7: ", "12: 12.1"]
}

test "a wider bunch can hold all of the suspect's noises, but a near part is still under a turn away" {
  heard = clicks(List.filled_by(11, lap => Turn(5 + lap * 12)))
  expect offered(["6", "12", "12.1"], heard, allowance: 0) == ["12: "]
  expect offered(["6", "12", "12.1"], heard, allowance: 1) == ["12: 12.1"]
  expect offered(["44", "45"], clicks([17, 62, 107]), allowance: 2) == ["45: "]
}

test "a bunch's three turns have to be more than the allowance apart" {
  // A 20 clicks from turn 1, and a 30 at 11 and 71, which a second helper read late.
  heard = clicks([1, 21, 61, 81, 121, 11, 12, 71, 72])
  expect offered(["10", "20", "30"], heard, allowance: 1) == ["10: "]
  expect offered(["10", "20", "30"], heard + clicks([131]), allowance: 1) == ["10: 30 and 20"]
}

test "a part that's too fast for the allowance isn't offered, though its bunch has every noise" {
  heard = clicks(List.filled_by(60, lap => Turn(lap * 7 / 2)))
  expect offered(["3", "3.5"], heard, allowance: 2) == ["3.5: "]
}

type Small = Int where 1 <= it <= 40

test "a part that made every noise is named or offered, beside a whole cycle that's near its own" (
  whole: Small,
  hundredths: Small,
  first_step: Small,
  laps: Small,
) {
  steps = (whole + 2) * 100 + hundredths
  heard = clicks(List.filled_by(laps + 2, lap => Turn((first_step + lap * steps) / 100)))
  guilty: Text = "{steps}/100"
  expect offered(["{whole + 2}", guilty], heard).all(line => line.contains(guilty))
}

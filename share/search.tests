import random
import ./cycles { Cycle, Turn, cycle }
import ./dials { clicks, ranking }
import ./forecasts
import ./noises { counted_once }

// Each suspect is named for its cycle.
fn blamed(lengths: [Str], heard: [Noise], allowance: Allowance = 0) -> List<Text> {
  find(ranking(lengths, heard, allowance), heard, allowance)
    .map(suspect => "{suspect.confidence.name} {suspect.names.join(" or ")}")
}

test "confidence grows as the noises come" {
  // With n clicks in one place, the bound is 3 parts × (1/12)^(n - 1).
  parts: [Str] = ["5", "6", "12"]
  expect blamed(parts, []).is_empty() and blamed(parts, clicks([5, 17])).is_empty()
  expect blamed(parts, clicks([5, 17, 29])) == ["possible 12"]    // 2.1%
  expect blamed(parts, clicks([5, 17, 29, 41])) == ["likely 12"]  // 0.2%
}

test "more parts take more evidence, and two noises are never enough" {
  expect blamed(["12"], clicks([5, 17, 29])) == ["likely 12"]  // 0.7%
  fifteen_parts = "5 7 8 9 10 11 12 13 14 15 16 17 18 19 20".words().list()
  expect blamed(fifteen_parts, clicks([5, 17, 29])).is_empty()  // 10.4%
  expect blamed(["5000"], clicks([5, 5005])).is_empty()
}

test "a click and a scrape at one turn aren't twice the evidence" {
  both = clicks([5, 17]) + [Noise { turn: 5, kind: :scrape }, Noise { turn: 17, kind: :scrape }]
  expect blamed(["12"], both).is_empty()
}

test "parts with the same cycle are blamed together" {
  expect blamed(["12", "7", "24/2"], clicks([5, 17, 29, 41])) == ["likely 12 or 24/2"]
}

test "a second fault is found, and a part that only echoes the first isn't blamed" {
  heard = clicks([5, 17, 29, 41, 53, 65, 77, 89, 3, 22, 60, 79, 98])
  expect blamed(["4", "6", "12", "19", "24"], heard) == ["likely 12", "likely 19"]
}

test "one stray noise can lift a shorter cycle to first place, but doesn't move the blame" {
  heard = clicks([5, 17, 29, 41, 53, 65, 77, 89, 11])
  expect ranking(["12", "6"], heard)[0].name == "6"
  expect blamed(["12", "6"], heard) == ["likely 12"]
}

test "readings that are a turn late don't make a second suspect" {
  expect blamed(["6", "12"], clicks([5, 17, 30, 41, 54, 65, 78, 90, 101, 113])) == ["likely 12"]
}

test "late readings aren't blamed on a slower wheel that they happen to fit" {
  // The wheel of 12 clicks 20 times, and is read a turn late at 18, 66 and 138.
  heard = clicks(List.filled_by(20, lap => Turn(lap * 12 + if lap is 1 | 5 | 11 { 6 } else { 5 })))
  expect blamed(["12", "24"], heard) == ["likely 12"]
}

test "stray noises aren't blamed on a wheel whose dial the culprit has half emptied" {
  // Strays can only be told apart at odd turns, so 6 of 7 on one side of the 4 is no surprise.
  heard = clicks(List.filled_by(60, lap => Turn(lap * 2)) + [5, 17, 33, 47, 61, 89, 109])
  expect blamed(["2", "4"], heard) == ["likely 2"]
}

// The part clicks on every lap for 2,000 turns, and `misread` of each 10 readings are a turn late.
fn clicking(length: Int, first: Int, misread: Int) -> List<Noise> {
  clicks(List.filled_by(2_000 / length, lap => {
    Turn(first + lap * length + if lap % 10 < misread { 1 } else { 0 })
  }))
}

test "the late readings of two faults don't hide a third" {
  heard = counted_once(clicking(7, 0, 3) + clicking(11, 0, 3) + clicking(61, 0, 0))
  expect blamed(["7", "11", "61"], heard) == ["likely 7", "likely 11", "likely 61"]
}

test "nobody is blamed for a noise at every turn" {
  expect blamed(["0.5", "1", "2", "12"], clicks(List.filled_by(60, turn => Turn(turn)))).is_empty()
}

test "a long run still tells a culprit from its echo" {
  heard = clicks(List.filled_by(1_000, lap => Turn(5 + lap * 12)))
  expect blamed(["6", "24", "12"], heard) == ["likely 12"]
}

test "random noises seldom get a part blamed" {
  allowance = Allowance(each(0..=2))
  var rng = random.new(1), possible = 0, likely = 0
  for _ in 0..500 {
    heard = clicks(List.filled_by(15, _ => Turn(rng.below(600))))
    names = blamed(["3", "7.5", "8", "12", "19", "45"], heard, allowance)
    if not names.is_empty() { possible += 1 }
    if names.any(name => name.starts_with("likely")) { likely += 1 }
  }

  expect possible <= 50 and likely <= 5
}

// Each part's cycle is related to others', as it is when they're geared together.
const gear_trains: [Str] = [
  "2 4 8 16", "3 6 12 24", "4 6 12 24 36 48", "2.5 5 7.5 15 30", "10/3 7 10 20",
]

// In 600 turns, the crew misses 1 in 5 of the culprit's clicks, and may read the counter a turn
// out.
fn crank(edit rng: random.Rng, culprit: Str, percent_misread: Int, strays: Int) -> List<Noise> {
  Cycle { steps, steps_per_turn } = cycle(culprit)
  error = if rng.below(2) == 0 { 1 } else { -1 }
  var turns = List.filled_by(strays, _ => Turn(rng.below(600)))
  var step = steps_per_turn + rng.below(steps)
  while step < 600 * steps_per_turn {
    reading = step / steps_per_turn + if rng.below(100) < percent_misread { error } else { 0 }
    if rng.below(5) > 0 { turns.push(Turn(reading)) }
    step += steps
  }

  counted_once(clicks(turns))
}

test "one fault seldom gets a second part blamed, whatever else is heard" {
  set_time_limit(2m)
  parts = gear_trains[each(0..gear_trains.size)].words().list()
  (percent_misread, strays) = each((20, 0), (0, 30), (20, 30))
  var rng = random.new(1), possible = 0, likely = 0
  for _ in 0..300 {
    culprit = parts[rng.below(parts.size)]
    names = blamed(parts, crank(edit rng, culprit, percent_misread, strays))
    if names.size < 2 { continue }
    possible += 1
    if names[1..].any(name => name.starts_with("likely")) { likely += 1 }
  }

  // These are the odds that the two words promise.
  expect possible <= 30 and likely <= 3
}

test "a second fault is still found on a part that's geared to the first" {
  (first, second) = each((2, 12), (3, 24), (4, 12), (5, 45), (12, 24), (12, 18))
  heard = clicks(
    List.filled_by(600 / first, lap => Turn(lap * first))
      + List.filled_by(600 / second, lap => Turn(1 + lap * second))
  )
  expect blamed(["{first}", "{second}"], heard) == ["likely {first}", "likely {second}"]
}

type Small = Int where 1 <= it <= 40

test "a part that clicks on each of its cycles is named, and its next clicks are foretold" (
  extra_steps: Small,
  steps_per_turn: Small,
  first_step: Small,
  other: Small,
) {
  // Its cycle is over two turns, and the counter shows the whole turns that are done at each click.
  // Forty clicks fall at every point of a turn that any later one can.
  steps = 2 * steps_per_turn + extra_steps
  readings = List.filled_by(43, lap => Turn((first_step + lap * steps) / steps_per_turn))
  (guilty, heard) = ("{steps}/{steps_per_turn}", clicks(readings[..40]))
  found = find(ranking(["{other}", guilty], heard), heard, 0)
  expect found.size == 1 and found[0].names.has(guilty) and found[0].confidence == :likely
  expect found[0].noises == heard
  expect forecasts.after(readings[39], found[0])
    == readings[40..].map(turn => List.filled(1, Int(turn)))
}

type Misread = Int where 0 <= it <= 4

test "each of up to four parts that click on every lap is named" (faults: [(Small, Misread)?; 4]) {
  var heard = List<Noise>(), guilty = List<Text>()
  for i, length in [7, 11, 23, 61] {
    (first, misread) = faults[i] else continue
    heard += clicking(length, first, misread)
    guilty.push("likely {length}")
  }

  expect blamed(["7", "11", "23", "61"], counted_once(heard)).sorted() == guilty.sorted()
}

// ## With an allowance

test "a wider bunch gathers readings that are up to two turns late" {
  heard = clicks([5, 18, 31, 42, 53, 67, 78, 89, 103])
  expect blamed(["7", "12", "19"], heard, allowance: 0).is_empty()
  expect blamed(["7", "12", "19"], heard, allowance: 1) == ["possible 12"]
  expect blamed(["7", "12", "19"], heard, allowance: 2) == ["likely 12"]
}

test "a turn is skipped if it's close to the last one kept, and not to the last one heard" {
  heard = clicks([23, 17, 19, 18, 21, 20, 999_999, 0]) + [Noise { turn: 17, kind: :scrape }]
  sounds = [0, 1, 2].map(allowance => {
    one_for_each_sound(heard, Allowance(allowance)).map(noise => "{noise.turn}").join(" ")
  })

  expect sounds == ["0 17 18 19 20 21 23 999999", "0 17 19 21 23 999999", "0 17 20 23 999999"]
}

test "close noises are no extra evidence, but a suspect is blamed for them all" {
  twice = clicks([17, 18, 19, 62, 63, 64])
  expect blamed(["7", "45"], twice, allowance: 2).is_empty()

  heard = twice + clicks([107])
  found = find(ranking(["7", "45"], heard, 2), heard, 2)
  expect found.size == 1 and found[0].confidence == :possible and found[0].noises == heard
}

test "a part that's too fast for the allowance isn't named" {
  heard = clicks(List.filled_by(20, lap => Turn(1 + lap * 3)))
  expect blamed(["3", "7"], heard, allowance: 1) == ["likely 3"]
  expect blamed(["3", "7"], heard, allowance: 2).is_empty()
}

test "a noise that was skipped for the first suspect's can be kept for the second" {
  // Each of the 45's clicks comes two turns after one of the 15's, whose bunch is 3, 4 and 5.
  first = List.filled_by(30, lap => Turn(lap * 15 + if lap % 3 == 0 { 5 } else { 3 }))
  heard = clicks(first + List.filled_by(10, lap => Turn(lap * 45 + 7)))
  expect blamed(["15", "45"], heard, allowance: 2) == ["likely 15", "likely 45"]
}

// Each sound is read by that many helpers, who are each up to the allowance late.
fn read_late(
  edit rng: random.Rng,
  sounds: [Noise],
  helpers: Int,
  allowance: Allowance,
) -> List<Noise> {
  var turns = List<Turn>()
  for sound in sounds {
    for _ in 0..helpers { turns.push(Turn(sound.turn + rng.below(allowance + 1))) }
  }

  counted_once(clicks(turns))
}

test "random sounds that three helpers read late seldom get a part blamed" {
  set_time_limit(2m)
  (allowance, count) = (Allowance(each(1, 2)), each(4, 15, 100))
  var rng = random.new(1), possible = 0, likely = 0
  for _ in 0..500 {
    sounds = clicks(List.filled_by(count, _ => Turn(rng.below(600))))
    heard = read_late(edit rng, sounds, 3, allowance)
    names = blamed(["3", "7.5", "8", "12", "19", "45"], heard, allowance)
    if not names.is_empty() { possible += 1 }
    if names.any(name => name.starts_with("likely")) { likely += 1 }
  }

  expect possible <= 50 and likely <= 5
}

test "one fault that's read late seldom gets a second part blamed" {
  set_time_limit(2m)
  parts = gear_trains[each(0..gear_trains.size)].words().list()
  (allowance, helpers, strays) = (Allowance(each(1, 2)), each(1, 3), each(0, 30, 150))
  var rng = random.new(1), possible = 0, likely = 0
  for _ in 0..300 {
    culprit = parts[rng.below(parts.size)]
    sounds = crank(edit rng, culprit, 0, strays)
    names = blamed(parts, read_late(edit rng, sounds, helpers, allowance), allowance)
    if names.size < 2 { continue }
    possible += 1
    if names[1..].any(name => name.starts_with("likely")) { likely += 1 }
  }

  expect possible <= 30 and likely <= 3
}

test "a fault that's read up to two turns late is named in 120 turns" {
  var rng = random.new(1), named = 0
  for _ in 0..200 {
    first = rng.below(12)
    heard = read_late(edit rng, clicks(List.filled_by(10, lap => Turn(first + lap * 12))), 1, 2)
    if blamed(["7", "12", "19"], heard, allowance: 2) == ["likely 12"] { named += 1 }
  }

  expect named == 200
}

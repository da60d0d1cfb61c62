import ./cycles { Turn, cycle }

pub fn clicks(turns: [Turn]) -> List<Noise> { turns.map(turn => Noise { turn, kind: :click }) }

// Each dial is named for its cycle.
pub fn ranking(lengths: [Str], noises: [Noise], allowance: Allowance = 0) -> List<Dial> {
  ranked(lengths.map(length => wrap(length, cycle(length), allowance, noises)))
}

test "noises bunch on the culprit's dial, and scatter on another" {
  heard = clicks([5, 17, 29, 30, 41])
  (wing, beak) = (wrap("Wing", cycle("12"), 0, heard), wrap("Beak", cycle("7"), 0, heard))
  expect wing.positions == [5, 5, 5, 6, 5] and (wing.bunch_start, wing.bunch_size) == (5, 4)
  expect beak.positions == [5, 3, 1, 2, 6] and (beak.bunch_start, beak.bunch_size) == (1, 1)
}

test "a fractional cycle's bunch covers the readings on both sides of the top" {
  // It clicks at 7.7, 15.2, 22.7 and 30.2 turns.
  dial = wrap("Eye", cycle("7.5"), 0, clicks([7, 15, 22, 30]))
  expect dial.positions == [14, 0, 14, 0] and (dial.bunch_start, dial.bunch_size) == (14, 4)
}

test "the culprit outranks the parts whose cycles divide its own, or are a multiple of it" {
  found = ranking(["1", "2", "6", "24", "12"], clicks([5, 17, 29, 41]))
  expect found.map(dial => copy dial.name) == ["12", "6", "2", "24", "1"]
}

test "a smaller bunch wins if an even spread explains less of it" {
  // These are 5/6 against 1/2, and 3/6 against 1/11.
  found = ranking(["2", "11"], clicks([0, 2, 4, 11, 22, 6]))
  expect found.map(dial => (copy dial.name, dial.bunch_size)) == [("11", 3), ("2", 5)]
}

test "dials that tie share a rank, though their shares differ as floats" {
  // Both 3/3 - 1/2 and 2/3 - 1/6 are a half.
  found = ranking(["5", "6", "2"], clicks([0, 6, 2]))
  expect found.map(dial => (copy dial.name, dial.rank_among(found)))
    == [("6", 1), ("2", 1), ("5", 3)]
}

test "with no noises, every dial is empty and they all tie" {
  found = ranking(["5", "12"], [])
  expect found.all(dial => dial.bunch_size == 0 and dial.rank_among(found) == 1)
}

test "an allowance widens the bunch, and leaves each noise at its remainder" {
  (allowance, size) = each((0, 3), (1, 6), (2, 9))
  heard = clicks([5, 18, 31, 42, 53, 67, 78, 89, 103])
  dial = wrap("Wing", cycle("12"), Allowance(allowance), heard)
  expect dial.positions == [5, 6, 7, 6, 5, 7, 6, 5, 7]
  expect (dial.bunch_start, dial.bunch_size) == (5, size)
}

test "a part whose cycle is no longer than the stretch is too fast to tell, and scores 0" {
  found = ranking(["0.5", "3", "3.001"], clicks([1, 4, 7, 10]), allowance: 2)
  expect found.map(dial => (copy dial.name, dial.is_too_fast(), dial.surplus() == 0))
    == [("3.001", false, false), ("0.5", true, true), ("3", true, true)]
}

type Small = Int where 1 <= it <= 40

test "no stretch of a dial holds more than its bunch" (
  steps: Small,
  steps_per_turn: Small,
  allowance: Allowance,
  turns: List<Turn>,
) {
  var at_position = List.filled(steps, 0)
  for turn in turns { at_position[turn * steps_per_turn % steps] += 1 }

  var most = 0
  for start in 0..steps {
    var held = 0
    for step in 0..min(steps, steps_per_turn + allowance * steps_per_turn) {
      held += at_position[(start + step) % steps]
    }

    most = max(most, held)
  }

  expect wrap("", Cycle { steps, steps_per_turn }, allowance, clicks(turns)).bunch_size == most
}

test "no innocent part outranks one that clicks on each of its cycles" (
  culprit: Small,
  other: Small,
  first: Small,
  laps: Small,
) {
  length = culprit + 1
  heard = clicks(List.filled_by(laps * 2, lap => Turn(first + lap * length)))
  guilty = wrap("", Cycle { steps: length }, 0, heard)
  expect other == length or guilty.outranks(wrap("", Cycle { steps: other }, 0, heard))
}

test "the shares that are shown agree with the ranks" (
  lengths: List<(Small, Small)>,
  allowance: Allowance,
  turns: List<Turn>,
) {
  heard = clicks(turns + [7])
  found = ranked(
    lengths.map(
      ((steps, steps_per_turn)) => wrap("", Cycle { steps, steps_per_turn }, allowance, heard)
    )
  )
  points = found.map(dial => dial.bunch_share() - dial.even_share())
  for i, dial in found {
    expect dial.rank_among(found) == points.count(other => other > points[i] + 1e-12) + 1
    expect points[i] >= 0.0  // The page puts a plus sign before it.
  }
}

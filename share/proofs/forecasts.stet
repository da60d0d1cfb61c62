// The lemmas that the claims in forecasts.stet rest on.
part of forecasts

spec fn turns_between(
  cycle: Cycle,
  earliest: Int,
  latest: Int,
  lap: Int,
  gone_by: Turn,
) -> List<Int> {
  (first, last) = (turn_of(cycle, earliest, lap), turn_of(cycle, latest, lap))
  if gone_by < first < last { [first, last] } else { [last] }
}

// Both stretches fit, and any other that does lies between them, give or take whole laps.
spec fn are_outermost(suspect: Suspect, earliest: Int, latest: Int) -> Bool {
  fits(suspect, earliest)
    and fits(suspect, latest)
    and earliest <= latest < earliest + suspect.cycle.steps_per_turn
    and every start in 0..suspect.cycle.steps {
      if fits(suspect, start) {
        any laps: Int { earliest <= shifted(suspect.cycle, start, laps) <= latest }
      }
    }
}

spec fn shifted(cycle: Cycle, start: Int, laps: Int) -> Int { laps * cycle.steps + start }

// The last lap whose stretch has begun by that turn.
spec fn lap_of(cycle: Cycle, start: Int, turn: Int) -> Int {
  (turn * cycle.steps_per_turn - start).floor_div(cycle.steps)
}

spec fn are_within_a_turn(cycle: Cycle, start: Int, positions: Set<Int>) -> Bool {
  every position in positions {
    (position - start).floor_mod(cycle.steps) < cycle.steps_per_turn
  }
}

proof fn positions_decide(suspect: Suspect, positions: Set<Int>, start: Int) {
  spec cycle = suspect.cycle

  require every position: Int {
    positions.has(position)
      == any noise in suspect.noises { cycle.position_of(noise.turn) == position }
  }

  claim fits(suspect, start) == are_within_a_turn(cycle, start, positions)

  prove every noise in suspect.noises { positions.has(cycle.position_of(noise.turn)) }
  prove every noise in suspect.noises {
    is_due(cycle, 0, start, noise.turn)
      == ((cycle.position_of(noise.turn) - start).floor_mod(cycle.steps) < cycle.steps_per_turn)
  } by {
    suspects.position_decides(cycle, 0, start, noise.turn)
  }
}

// A stretch that holds a noise begins less than a turn before it.
proof fn one_lap_has_every_stretch(suspect: Suspect, heard_at: Turn, earliest: Int, latest: Int) {
  spec cycle = suspect.cycle
  spec end = heard_at * cycle.steps_per_turn

  require any noise in suspect.noises { noise.turn == heard_at }
  require fits(suspect, earliest) and fits(suspect, latest)
  require end - cycle.steps_per_turn < earliest <= latest <= end
  require every start in end - cycle.steps_per_turn + 1..=end {
    if fits(suspect, start) { earliest <= start <= latest }
  }

  claim are_outermost(suspect, earliest, latest)

  prove every start in 0..cycle.steps {
    if fits(suspect, start) {
      any laps: Int { earliest <= shifted(cycle, start, laps) <= latest }
    }
  } by {
    if fits(suspect, start) {
      laps = lap_of(cycle, start, heard_at)
      prove is_due(cycle, 0, start, heard_at)
      prove end - cycle.steps_per_turn < shifted(cycle, start, laps) <= end
      shifting_still_fits(suspect, start, laps)
      prove earliest <= shifted(cycle, start, laps) <= latest
    }
  }
}

proof fn shifting_still_fits(suspect: Suspect, start: Int, laps: Int) {
  require fits(suspect, start)
  claim fits(suspect, shifted(suspect.cycle, start, laps))

  cycle = suspect.cycle
  prove every noise in suspect.noises {
    is_due(cycle, 0, shifted(cycle, start, laps), noise.turn)
  } by {
    suspects.laps_drop_out(noise.turn * cycle.steps_per_turn - start, -laps, cycle.steps)
  }
}

proof fn three_laps_suffice(
  forecast: [List<Int>],
  suspect: Suspect,
  turn: Turn,
  earliest: Int,
  latest: Int,
  next_lap: Int,
) {
  spec cycle = suspect.cycle

  require cycle.steps_per_turn < cycle.steps and are_outermost(suspect, earliest, latest)
  require next_lap == lap_of(cycle, latest, turn) + 1 and forecast.size == 3
  require every i in 0..3 {
    forecast[i] == turns_between(cycle, earliest, latest, next_lap + i, turn)
  }

  claim ends_in_order(forecast)
  claim every turns in forecast {
    every next in turns { next > turn and could_sound_at(suspect, next) }
  }

  claim every turns in forecast {
    turns.size == 1 or (turns.size == 2 and turns[0] + 1 == turns[1])
  }

  claim every start in 0..cycle.steps {
    if fits(suspect, start) {
      any lap: Int { foretells(forecast, turn, cycle, start, lap) }
    }
  }

  laps_keep_order(cycle, latest, next_lap + 1, next_lap)
  laps_keep_order(cycle, latest, next_lap + 2, next_lap + 1)
  prove every i in 0..3 {
    (forecast[i].size == 1 or (forecast[i].size == 2 and forecast[i][0] + 1 == forecast[i][1]))
      and every next in forecast[i] { next > turn and could_sound_at(suspect, next) }
  } by {
    lap_is_due(cycle, earliest, next_lap + i)
    lap_is_due(cycle, latest, next_lap + i)
    turn_places_lap(cycle, latest, turn, next_lap + i)
    starts_keep_order(cycle, earliest, latest, next_lap + i)
    prove could_sound_at(suspect, turn_of(cycle, earliest, next_lap + i))
    prove could_sound_at(suspect, turn_of(cycle, latest, next_lap + i))
  }

  prove every start in 0..cycle.steps {
    every laps: Int {
      if earliest <= shifted(cycle, start, laps) <= latest {
        any lap: Int { foretells(forecast, turn, cycle, start, lap) }
      }
    }
  } by {
    if earliest <= shifted(cycle, start, laps) <= latest {
      stretch_between_is_foretold(forecast, cycle, turn, earliest, latest, next_lap, start, laps)
    }
  }
}

proof fn stretch_between_is_foretold(
  forecast: [List<Int>],
  cycle: Cycle,
  turn: Turn,
  earliest: Int,
  latest: Int,
  next_lap: Int,
  start: Int,
  laps: Int,
) {
  spec between = shifted(cycle, start, laps)

  require earliest <= between <= latest < earliest + cycle.steps_per_turn
  require cycle.steps_per_turn < cycle.steps
  require next_lap == lap_of(cycle, latest, turn) + 1 and forecast.size == 3
  require every i in 0..3 {
    forecast[i] == turns_between(cycle, earliest, latest, next_lap + i, turn)
  }

  claim foretells(forecast, turn, cycle, start, next_lap + laps)

  prove every i in -1..=3 {
    spec own = turn_of(cycle, start, next_lap + laps + i)
    turn_of(cycle, earliest, next_lap + i) <= own <= turn_of(cycle, latest, next_lap + i)
      and turn_of(cycle, latest, next_lap + i) <= turn_of(cycle, earliest, next_lap + i) + 1
      and turn_of(cycle, earliest, next_lap + i) < turn_of(cycle, earliest, next_lap + i + 1)
  } by {
    prove turn_of(cycle, start, next_lap + laps + i) == turn_of(cycle, between, next_lap + i)
    starts_keep_order(cycle, earliest, between, next_lap + i)
    starts_keep_order(cycle, between, latest, next_lap + i)
    starts_keep_order(cycle, earliest, latest, next_lap + i)
    laps_keep_order(cycle, earliest, next_lap + i + 1, next_lap + i)
  }

  turn_places_lap(cycle, latest, turn, next_lap - 1)
  turn_places_lap(cycle, latest, turn, next_lap)
  laps_keep_order(cycle, latest, next_lap + 1, next_lap)
}

proof fn lap_is_due(cycle: Cycle, start: Int, lap: Int) {
  claim is_due(cycle, 0, start, turn_of(cycle, start, lap))

  offset = turn_of(cycle, start, lap) * cycle.steps_per_turn - start - lap * cycle.steps
  prove 0 <= offset < cycle.steps_per_turn
  suspects.laps_drop_out(offset, lap, cycle.steps)
}

proof fn turn_places_lap(cycle: Cycle, start: Int, turn: Int, lap: Int) {
  claim (turn < turn_of(cycle, start, lap)) == (lap_of(cycle, start, turn) < lap)
}

proof fn starts_keep_order(cycle: Cycle, earlier: Int, later: Int, lap: Int) {
  require earlier <= later < earlier + cycle.steps_per_turn
  claim turn_of(cycle, earlier, lap)
    <= turn_of(cycle, later, lap)
    <= turn_of(cycle, earlier, lap) + 1
}

proof fn laps_keep_order(cycle: Cycle, start: Int, lap: Int, other: Int) {
  require cycle.steps_per_turn < cycle.steps
  claim (turn_of(cycle, start, other) < turn_of(cycle, start, lap)) == (other < lap)
}

// A part's readings are the turns in the stretch that ends at its point.
proof fn readings_fit(suspect: Suspect, point: Int) {
  spec cycle = suspect.cycle
  spec start = point - cycle.steps_per_turn + 1

  require every noise in suspect.noises {
    any lap: Int { noise.turn == reading(cycle, point, lap) }
  }

  claim fits(suspect, start)

  prove every lap: Int { is_due(cycle, 0, start, reading(cycle, point, lap)) } by {
    prove reading(cycle, point, lap) == turn_of(cycle, start, lap)
    lap_is_due(cycle, start, lap)
  }
}

proof fn foretold_readings_are_given(
  forecast: [List<Int>],
  suspect: Suspect,
  turn: Turn,
  point: Int,
  lap: Int,
) {
  spec cycle = suspect.cycle

  require 0 <= point < cycle.steps and cycle.steps_per_turn < cycle.steps and forecast.size == 3
  require every noise in suspect.noises {
    any heard_on: Int { noise.turn == reading(cycle, point, heard_on) }
  }

  require every start in 0..cycle.steps {
    if fits(suspect, start) {
      any first: Int { foretells(forecast, turn, cycle, start, first) }
    }
  }

  claim gives_if_in_reach(forecast, turn, reading(cycle, point, lap))

  laps = if point + 1 < cycle.steps_per_turn { 1 } else { 0 }
  start = shifted(cycle, point - cycle.steps_per_turn + 1, laps)
  readings_fit(suspect, point)
  shifting_still_fits(suspect, point - cycle.steps_per_turn + 1, laps)
  prove 0 <= start < cycle.steps and fits(suspect, start)
  prove reading(cycle, point, lap) == turn_of(cycle, start, lap - laps)
  prove every first: Int {
    if foretells(forecast, turn, cycle, start, first) {
      gives_if_in_reach(forecast, turn, turn_of(cycle, start, lap - laps))
    }
  } by {
    if foretells(forecast, turn, cycle, start, first) {
      foretold_lap_is_given(forecast, cycle, turn, start, first, lap - laps)
    }
  }
}

proof fn foretold_lap_is_given(
  forecast: [List<Int>],
  cycle: Cycle,
  turn: Turn,
  start: Int,
  first: Int,
  lap: Int,
) {
  require cycle.steps_per_turn < cycle.steps and forecast.size == 3
  require foretells(forecast, turn, cycle, start, first)
  claim gives_if_in_reach(forecast, turn, turn_of(cycle, start, lap))

  laps_keep_order(cycle, start, lap, first - 1)
  laps_keep_order(cycle, start, lap, first + 3)
}

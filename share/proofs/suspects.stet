// The lemmas that the claims in suspects.stet rest on.
part of suspects

// Whole laps make no difference to whether a turn is in a bunch.
pub proof fn position_decides(cycle: Cycle, start: Int, turn: Turn) {
  claim is_due(cycle, start, turn)
    == ((cycle.position_of(turn) - start).floor_mod(cycle.steps) < cycle.steps_per_turn)

  laps_drop_out(
    cycle.position_of(turn) - start,
    turn * cycle.steps_per_turn / cycle.steps,
    cycle.steps,
  )
}

proof fn laps_drop_out(offset: Int, laps: Int, steps: Int) {
  require steps > 0
  claim (laps * steps + offset).floor_mod(steps) == offset.floor_mod(steps)
}

proof fn bunch_has_three_turns(suspect: Suspect, dial: Dial, moments: [Noise]) {
  require has_no_turn_twice(moments) and dial.has_busiest_bunch() and dial.bunch_size >= 3
  require dial.positions == moments.map(noise => dial.cycle.position_of(noise.turn))
  require every noise in moments {
    if is_due(dial.cycle, dial.bunch_start, noise.turn) { suspect.noises.has(noise) }
  }

  claim has_three_turns(suspect.noises)

  (cycle, start) = (dial.cycle, dial.bunch_start)
  prove every noise in moments {
    is_due(cycle, start, noise.turn)
      == ((cycle.position_of(noise.turn) - start).floor_mod(cycle.steps) < cycle.steps_per_turn)
  } by {
    position_decides(cycle, start, noise.turn)
  }

  due = moments.filter(noise => is_due(cycle, start, noise.turn))
  prove due.size == dial.bunch_size
  prove has_no_turn_twice(due)
  prove suspect.noises.has(due[0]) and suspect.noises.has(due[1]) and suspect.noises.has(due[2])
  prove due[0].turn != due[1].turn and due[0].turn != due[2].turn and due[1].turn != due[2].turn
}

// ## Forecasts

// The one whole turn that falls in the bunch on that lap of the dial.
spec fn Suspect.turn_of(self, lap: Int) -> Int {
  (lap * @cycle.steps + @bunch_start).ceil_div(@cycle.steps_per_turn)
}

// The last lap whose bunch has begun by that turn.
spec fn Suspect.lap_of(self, turn: Int) -> Int {
  (turn * @cycle.steps_per_turn - @bunch_start).floor_div(@cycle.steps)
}

proof fn laps_give_due_turns(suspect: Suspect, turn: Int, next_lap: Int) {
  require next_lap == suspect.lap_of(turn) + 1

  spec first = suspect.turn_of(next_lap)
  spec second = suspect.turn_of(next_lap + 1)
  spec third = suspect.turn_of(next_lap + 2)
  claim turn < first <= second <= third
  claim suspect.is_due_at(first) and suspect.is_due_at(second) and suspect.is_due_at(third)
  claim if suspect.cycle.steps_per_turn < suspect.cycle.steps { first < second < third }
  claim every other in turn + 1..third {
    if suspect.is_due_at(other) { other == first or other == second }
  }

  lap_is_due(suspect, next_lap)
  lap_is_due(suspect, next_lap + 1)
  lap_is_due(suspect, next_lap + 2)
  laps_keep_order(suspect, turn, next_lap)
  prove every other in turn + 1..third {
    if suspect.is_due_at(other) { other == first or other == second }
  } by {
    laps_keep_order(suspect, other, next_lap + 2)
    laps_keep_order(suspect, turn, suspect.lap_of(other))
    due_turn_has_a_lap(suspect, other)
  }
}

proof fn lap_is_due(suspect: Suspect, lap: Int) {
  claim suspect.is_due_at(suspect.turn_of(lap))

  offset = suspect.turn_of(lap) * suspect.cycle.steps_per_turn
    - suspect.bunch_start
    - lap * suspect.cycle.steps
  prove 0 <= offset < suspect.cycle.steps_per_turn
  laps_drop_out(offset, lap, suspect.cycle.steps)
}

proof fn laps_keep_order(suspect: Suspect, turn: Int, lap: Int) {
  claim (turn < suspect.turn_of(lap)) == (suspect.lap_of(turn) < lap)
}

proof fn due_turn_has_a_lap(suspect: Suspect, turn: Int) {
  claim if suspect.is_due_at(turn) { suspect.turn_of(suspect.lap_of(turn)) == turn }
}

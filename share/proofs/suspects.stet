// Lemmas about the turns that fall in a bunch.
part of suspects

// Whole laps make no difference to whether a turn is in a bunch.
pub proof fn position_decides(cycle: Cycle, allowance: Allowance, start: Int, turn: Turn) {
  claim is_due(cycle, allowance, start, turn)
    == ((cycle.position_of(turn) - start).floor_mod(cycle.steps)
      < (allowance + 1) * cycle.steps_per_turn)

  laps_drop_out(
    cycle.position_of(turn) - start,
    turn * cycle.steps_per_turn / cycle.steps,
    cycle.steps,
  )
}

pub proof fn laps_drop_out(offset: Int, laps: Int, steps: Int) {
  require steps > 0
  claim (laps * steps + offset).floor_mod(steps) == offset.floor_mod(steps)
}

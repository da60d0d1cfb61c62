// The lemma that the claims in search.stet rest on.
part of search

proof fn bunch_has_three_turns(suspect: Suspect, dial: Dial, sounds: [Noise]) {
  require are_spaced(sounds, dial.allowance) and dial.has_busiest_bunch() and dial.bunch_size >= 3
  require dial.positions == sounds.map(noise => dial.cycle.position_of(noise.turn))
  require every noise in sounds {
    if is_due(dial.cycle, dial.allowance, dial.bunch_start, noise.turn) {
      suspect.noises.has(noise)
    }
  }

  claim has_three_turns(suspect.noises, dial.allowance)

  (cycle, allowance, start) = (dial.cycle, dial.allowance, dial.bunch_start)
  prove every noise in sounds {
    is_due(cycle, allowance, start, noise.turn)
      == ((cycle.position_of(noise.turn) - start).floor_mod(cycle.steps)
        < (allowance + 1) * cycle.steps_per_turn)
  } by {
    position_decides(cycle, allowance, start, noise.turn)
  }

  due = sounds.filter(noise => is_due(cycle, allowance, start, noise.turn))
  prove due.size == dial.bunch_size
  prove are_spaced(due, allowance)
  prove suspect.noises.has(due[0]) and suspect.noises.has(due[1]) and suspect.noises.has(due[2])
  prove due[0].turn + allowance < due[1].turn and due[1].turn + allowance < due[2].turn
}

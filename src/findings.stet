// What one run's noises say about the parts.
import server/backend { User }
import ../share/cycles { Allowance, Turn }
import ../share/dials { Dial }
import ../share/noises { Noise, NoiseKind, counted_once, has_no_repeats }
import ../share/search
import ../share/suspects { Suspect }
import ./access { Viewer }
import ./on_record
import ./state { Part, State }

// Which noises, which parts and what allowance a run is examined with.
data Choices { only: NoiseKind?, with_todays_parts: Bool, allowance: Allowance }

// The first three fields are the Choices that they were worked out with. A screen shows those as
// chosen, since it may be waiting for others. A forecast goes on from `last_turn`.
pub data Findings {
  only: NoiseKind?,
  with_todays_parts: Bool,
  allowance: Allowance,
  noises: List<Noise>,
  ranking: List<Dial>,
  suspects: List<Suspect>,
  last_turn: Turn,
}

// With `only`, the other kind of noise is left out. `with_todays_parts` tries a run that has ended
// against the parts as they're listed now, in case one was missing or had the wrong cycle. `trial`
// takes the place of the run's own allowance.
export query of_run(
  user: User,
  db: State,
  sculpture_id: Text,
  number: Int,
  only: NoiseKind? = none,
  with_todays_parts: Bool = false,
  trial: Allowance? = none,
) -> Findings {
  claim succeeds == on_record.has_run_for(db, user.id, sculpture_id, number)

  claim if succeeds {
    result.only == only and result.with_todays_parts == with_todays_parts
  }

  spec own_allowance = on_record.allowance(db, sculpture_id, number)
  claim if succeeds {
    if trial is none { own_allowance == result.allowance } else { trial == result.allowance }
  }

  // Whatever the allowance, the noises are all those that were reported for this run, and no
  // others.
  claim if succeeds {
    every noise: Noise {
      result.noises.has(noise)
        == (on_record.was_heard(db, sculpture_id, number, noise)
          and (only is none or only == noise.kind))
    }
  }

  // The counter is known to have reached the last turn, and no report of either kind is past it.
  claim if succeeds {
    every noise: Noise {
      if on_record.was_heard(db, sculpture_id, number, noise) { noise.turn <= result.last_turn }
    }
  }

  claim if succeeds and result.last_turn > 0 {
    any noise: Noise {
      on_record.was_heard(db, sculpture_id, number, noise) and noise.turn == result.last_turn
    }
  }

  spec saved_parts = if with_todays_parts {
    on_record.todays_parts(db, sculpture_id)
  } else {
    on_record.parts_of_run(db, sculpture_id, number)
  }

  claim if succeeds {
    saved_parts is some(listed)
      and result.has_dials_for(listed)
      and result.has_suspects_among(listed)
  }

  viewer = access.viewer_for(db, user, sculpture_id)
  heard = reported(db, viewer, number)
  parts = if with_todays_parts {
    access.sculpture(db, viewer).parts
  } else {
    access.parts_of_run(db, viewer, number)
  }

  allowance = trial else access.allowance(db, viewer, number)
  examine(parts, heard, Choices { only, with_todays_parts, allowance })
}

pub data RunResult { number: Int, noise_count: Int, suspects: List<Suspect> }

// Each run is examined by itself.
export query of_each_run(user: User, db: State, sculpture_id: Text) -> List<RunResult> {
  claim if succeeds { result.size == db.runs.count_under(sculpture_id) }
  claim if succeeds {
    every i, run in result {
      run.number == i + 1 and run.agrees_with_its_screen(user, db, sculpture_id)
    }
  }

  viewer = access.viewer_for(db, user, sculpture_id)
  var results = List<RunResult>()
  for number in 1..=access.run_count(db, viewer) {
    invariant results.size == number - 1
    invariant every i, run in results {
      run.number == i + 1 and run.agrees_with_its_screen(user, db, sculpture_id)
    }

    found = of_run(user, db, sculpture_id, number)
    results.push(RunResult { number, noise_count: found.noises.size, suspects: found.suspects })
  }

  results
}

fn reported(db: State, viewer: Viewer, number: Int) -> List<Noise> {
  claim if succeeds {
    every noise: Noise {
      result.has(noise) == on_record.was_heard(db, viewer.sculpture_id(), number, noise)
    }
  }

  access.reports(db, viewer, number).map(filed => filed.report.noise)
}

// `parts` are the ones that were chosen, and `heard` has all of the run's reports, of either kind.
fn examine(parts: [Part], heard: [Noise], choices: Choices) -> Findings {
  claim result.only == choices.only
    and result.with_todays_parts == choices.with_todays_parts
    and result.allowance == choices.allowance

  claim result.last_turn == (heard.map(noise => noise.turn).max() else 0)
  claim every noise: Noise {
    result.noises.has(noise) == (heard.has(noise) and noise.passes(choices.only))
  }

  claim result.has_dials_for(parts)
  claim result.has_suspects_among(parts)

  Choices { only, with_todays_parts, allowance } = choices
  counted = counted_once(heard.filter(noise => noise.passes(only)))
  wrapped = parts.map(part => dials.wrap(part.name, part.cycle, allowance, counted))
  ranking = dials.ranked(wrapped)

  // Ranking only reorders the parts' dials.
  prove wrapped.map(dial => (dial.name, dial.cycle)) == parts.map(part => (part.name, part.cycle))
  proof permutation_map(ranking, wrapped, dial => (dial.name, dial.cycle))

  Findings {
    only,
    with_todays_parts,
    allowance,
    noises: counted,
    ranking,
    suspects: search.find(ranking, counted, allowance),
    last_turn: heard.map(noise => noise.turn).max() else 0,
  }
}

// ## What the findings have to be

pub spec fn Findings.has_dials_for(self, parts: [Part]) -> Bool {
  is_one_for_each_part = is_permutation(
    @ranking.map(dial => (dial.name, dial.cycle)),
    parts.map(part => (part.name, part.cycle)),
  )

  // Each noise is on every dial just once, at its exact remainder.
  are_exact = has_no_repeats(@noises) and every dial in @ranking {
    dial.positions == @noises.map(noise => dial.cycle.position_of(noise.turn))
      and dial.allowance == @allowance
      and dial.has_busiest_bunch()
  }

  are_in_order = every i in 0..@ranking.size {
    every above in 0..i { not @ranking[i].outscores(@ranking[above]) }
  }

  is_one_for_each_part and are_exact and are_in_order
}

pub spec fn Findings.has_suspects_among(self, parts: [Part]) -> Bool {
  are_listed = every suspect in @suspects {
    not suspect.names.is_empty() and every name: Text {
      suspect.names.has(name)
        == any part in parts { part.name == name and part.cycle == suspect.cycle }
    }
  }

  have_evidence = every suspect in @suspects {
    suspect.allowance == @allowance and suspect.has_evidence_in(@noises)
  }

  first_misses_none = if @suspects.first() is some(first) { first.has_all_due_in(@noises) }
  are_listed and have_evidence and first_misses_none and suspects.are_apart(@suspects)
}

spec fn RunResult.agrees_with_its_screen(self, user: User, db: State, sculpture_id: Text) -> Bool {
  of_run(user, db, sculpture_id, @number) returns found
    and @noise_count == found.noises.size
    and @suspects == found.suspects
}

// What one run's noises say about the parts.
import server/backend { User }
import ../share/dials { Dial }
import ../share/noises { Noise, NoiseKind, counted_once, has_no_repeats }
import ../share/suspects { Suspect }
import ./access { Viewer }
import ./state { Part, State }

pub data Findings { noises: List<Noise>, ranking: List<Dial>, suspects: List<Suspect> }

// With `only`, the other kind of noise is left out. `with_todays_parts` tries a run that has ended
// against the parts as they're listed now, in case one was missing or had the wrong cycle.
export query of_run(
  user: User,
  db: State,
  sculpture_id: Text,
  number: Int,
  only: NoiseKind? = none,
  with_todays_parts: Bool = false,
) -> Findings {
  viewer = access.viewer_for(db, user, sculpture_id)
  chosen = reported(db, viewer, number).filter(noise => noise.passes(only))
  parts = if with_todays_parts {
    access.sculpture(db, viewer).parts
  } else {
    access.parts_of_run(db, viewer, number)
  }

  examine(parts, chosen)
}

pub data RunResult { number: Int, noise_count: Int, suspects: List<Suspect> }

// Each run is examined by itself.
export query of_each_run(user: User, db: State, sculpture_id: Text) -> List<RunResult> {
  viewer = access.viewer_for(db, user, sculpture_id)
  var results = List<RunResult>()
  for number in 1..=access.run_count(db, viewer) {
    found = examine(access.parts_of_run(db, viewer, number), reported(db, viewer, number))
    results.push(RunResult { number, noise_count: found.noises.size, suspects: found.suspects })
  }

  results
}

fn reported(db: State, viewer: Viewer, number: Int) -> List<Noise> {
  access.reports(db, viewer, number).map(filed => filed.report.noise)
}

fn examine(parts: [Part], reports: [Noise]) -> Findings {
  claim every noise: Noise { result.noises.has(noise) == reports.has(noise) }
  claim result.has_dials_for(parts)

  counted = counted_once(reports)
  ranking = dials.ranked(parts.map(part => dials.wrap(part.name, part.cycle, counted)))
  Findings { suspects: suspects.find(ranking, counted), noises: counted, ranking }
}

// ## What the findings have to be

pub spec fn Findings.has_dials_for(self, parts: [Part]) -> Bool {
  is_one_for_each_part = is_permutation(
    @ranking.map(dial => (dial.name, dial.cycle)),
    parts.map(part => (part.name, part.cycle)),
  )

  // Each noise is on every dial just once, at its exact remainder.
  are_exact = has_no_repeats(@noises) and every dial in @ranking {
    dial.positions == @noises.map(noise => dial.cycle.position_of(noise.turn))
      and dial.has_busiest_bunch()
  }

  are_in_order = every i in 0..@ranking.size {
    every above in 0..i { not @ranking[i].outscores(@ranking[above]) }
  }

  is_one_for_each_part and are_exact and are_in_order
}

// Says in words what the dials show.
import locale
import ../../share/alternatives
import ../../share/cycles { Allowance, max_allowance }
import ../../share/forecasts
import ../../share/noises { Noise, NoiseKind }
import ../../share/suspects { Suspect }
import ../../src/findings { Findings }
import ./labels { count_of_turns, names_of, period_of }

pub view Verdict(found: Findings, is_running: Bool) {
  <div class="verdict" class.has-suspect={not found.suspects.is_empty()}>
    if found.suspects.is_empty() {
      (title, advice) = without_suspect(found, is_running)
      <div><h2>{title}</h2><p>{advice}</p></div>
    }
    for i, suspect in found.suspects key i {
      <SuspectNote suspect={suspect} found={found} is_first={i == 0} is_running={is_running}/>
    }
  </div>
}

fn without_suspect(found: Findings, is_running: Bool) -> (Text, Text) {
  if found.ranking.is_empty() {
    return ("No parts to compare", "Each part that the sculptor lists gets a dial here.")
  }

  if not found.noises.is_empty() {
    return ("Nothing stands out yet", why_nobody(found.allowance))
  }

  match found.only {
    some(kind) => ("No {kind.plural}", "Nobody has reported a {kind.name} in this run.")
    none if is_running =>
      ("All quiet so far", "Turn the crank, and report the counter at each noise.")
    none => ("A quiet run", "Nobody reported a noise.")
  }
}

fn why_nobody(allowance: Allowance) -> Text {
  var advice: Text = "Luck could explain every bunch so far"
  if allowance > 0 {
    advice += ", taking noises up to {count_of_turns(allowance)} apart for one sound"
  }

  advice += ". If more noises don't change that, a part may be missing, or its cycle may be wrong."
  if allowance > 0 {
    advice += " A part whose cycle is {allowance + 1} turns or less can't be named with this allowance."
  }

  if allowance < max_allowance {
    advice += " In case the counter was read late, try a larger allowance."
  }

  advice
}

view SuspectNote(suspect: Suspect, found: Findings, is_first: Bool, is_running: Bool) {
  live among: Text = if is_first { ", and" } else { ". Of the other noises," }
  live place: Text = if suspect.allowance == 0 {
    "at the same point"
  } else {
    "in the same {suspect.allowance + 1}-turn stretch"
  }

  <div>
    <small>
      if is_first {
        "A {suspect.confidence.name} culprit"
      } else {
        "Another {suspect.confidence.name} culprit"
      }
    </small>
    <h2>{names_of(suspect)}</h2>
    <p>
      "It comes round every {period_of(suspect.cycle)}{@among} {tally(suspect.noises)} came {@place} of that cycle."
    </p>
    if suspect.names.size > 1 {
      <p>
        "These parts have the same cycle. To tell them apart, disconnect one and start a new run."
      </p>
    }
    if is_first and outranked_by(suspect, found) is some(leader) {
      <p>"{leader} ranks higher, but its bunch is easier to put down to luck."</p>
    }
    if is_running {
      <p>
        "It should sound again at turns " <strong>{forecast(suspect, found)}</strong> "."
        if suspect.allowance > 0 {
          " Its readings may be up to {count_of_turns(suspect.allowance)} later."
        }
      </p>
    }
    <CouldAlsoBe suspect={suspect} found={found}/>
  </div>
}

view CouldAlsoBe(suspect: Suspect, found: Findings) {
  live others = alternatives.to(suspect, found.ranking, found.noises, found.suspects)

  if not @others.parts.is_empty() or not @others.pairs.is_empty() {
    <h3>"Could also be"</h3>
    <ul>
      for name in @others.parts { <li>{name}</li> }
      for i, (first, second) in @others.pairs key i { <li>"{first} and {second} together"</li> }
    </ul>
  }
}

// Gives words such as "101 or 102, 113 or 114, and 126".
fn forecast(suspect: Suspect, found: Findings) -> Text {
  laps = forecasts.after(found.last_turn, suspect)
  locale.list(laps.map(turns => lap_in_words(turns)))
}

// A lap that has a gap is written without commas, since those separate the laps.
fn lap_in_words(turns: [Int]) -> Text {
  (first, last) = (turns[0], turns[turns.size - 1])
  if turns.size >= 3 and last - first + 1 == turns.size { return "{first} to {last}" }
  turns.map(turn => "{turn}").join(" or ")
}

test lap_in_words {
  [75]             => "75"
  [75, 76]         => "75 or 76"
  [75, 77]         => "75 or 77"
  [75, 76, 77]     => "75 to 77"
  [75, 76, 78]     => "75 or 76 or 78"
  [75, 76, 77, 78] => "75 to 78"
}

// Gives words such as "7 clicks and 1 scrape".
fn tally(noises: [Noise]) -> Text {
  var counts = List<Text>()
  for kind in NoiseKind.all {
    count = noises.count(noise => noise.kind == kind)
    if count > 0 { counts.push(count.with_noun(kind.name, kind.plural)) }
  }

  locale.list(counts)
}

// Returns the name of the first-ranked part, if it's ahead of this suspect.
fn outranked_by(suspect: Suspect, found: Findings) -> Text? {
  leader = try found.ranking.first()
  own = try found.ranking.first_where(dial => dial.cycle == suspect.cycle)
  if leader.outranks(own) { leader.name } else { none }
}

// Says in words what the dials show.
import locale
import ../../share/alternatives
import ../../share/forecasts
import ../../share/noises { Noise, NoiseKind }
import ../../share/suspects { Suspect }
import ../../src/findings { Findings }
import ./dial_card { in_words }

pub view Verdict(found: Findings, only: NoiseKind?, is_running: Bool) {
  <div class="verdict" class.has-suspect={not found.suspects.is_empty()}>
    if found.suspects.is_empty() {
      (title, advice) = without_suspect(found, only, is_running)
      <div><h2>{title}</h2><p>{advice}</p></div>
    }
    for i, suspect in found.suspects key i {
      <SuspectNote suspect={suspect} found={found} is_first={i == 0} is_running={is_running}/>
    }
  </div>
}

fn without_suspect(found: Findings, only: NoiseKind?, is_running: Bool) -> (Text, Text) {
  if found.ranking.is_empty() {
    return ("No parts to compare", "Each part that the sculptor lists gets a dial here.")
  }

  if not found.noises.is_empty() {
    return (
      "Nothing stands out yet",
      "Luck could explain every bunch so far. If more noises don't change that, a part may be missing, or its cycle may be wrong.",
    )
  }

  match only {
    some(kind) => ("No {kind.plural}", "Nobody has reported a {kind.name} in this run.")
    none if is_running =>
      ("All quiet so far", "Turn the crank, and report the counter at each noise.")
    none => ("A quiet run", "Nobody reported a noise.")
  }
}

view SuspectNote(suspect: Suspect, found: Findings, is_first: Bool, is_running: Bool) {
  live among: Text = if is_first { ", and" } else { ". Of the other noises," }

  <div>
    <small>
      if is_first {
        "A {suspect.confidence.name} culprit"
      } else {
        "Another {suspect.confidence.name} culprit"
      }
    </small>
    <h2>{names_of(suspect)}</h2>
    <p>
      "It comes round every {in_words(suspect.cycle)}{@among} {tally(suspect.noises)} came at the same point of that cycle."
    </p>
    if suspect.names.size > 1 {
      <p>
        "These parts have the same cycle. To tell them apart, disconnect one and start a new run."
      </p>
    }
    if is_first and outranked_by(suspect, found) is some(leader) {
      <p>"{leader} ranks higher, but its bunch is easier to put down to luck."</p>
    }
    if is_running {
      <p>"It should sound again at turns " <strong>{forecast(suspect, found)}</strong> "."</p>
    }
    <CouldAlsoBe suspect={suspect} found={found}/>
  </div>
}

view CouldAlsoBe(suspect: Suspect, found: Findings) {
  live others = alternatives.to(suspect, found.ranking, found.noises, found.suspects)

  if not @others.parts.is_empty() or not @others.pairs.is_empty() {
    <h3>"Could also be"</h3>
    <ul>
      for name in @others.parts { <li>{name}</li> }
      for i, (first, second) in @others.pairs key i { <li>"{first} and {second} together"</li> }
    </ul>
  }
}

pub fn names_of(suspect: Suspect) -> Text { locale.list(suspect.names, :disjunction) }

// Gives words such as "101 or 102, 113 or 114, and 126".
fn forecast(suspect: Suspect, found: Findings) -> Text {
  laps = forecasts.after(found.last_turn, suspect)
  locale.list(laps.map(turns => locale.list(turns.map(turn => "{turn}"), :disjunction)))
}

// Gives words such as "7 clicks and 1 scrape".
fn tally(noises: [Noise]) -> Text {
  var counts = List<Text>()
  for kind in NoiseKind.all {
    count = noises.count(noise => noise.kind == kind)
    if count > 0 { counts.push(count.with_noun(kind.name, kind.plural)) }
  }

  locale.list(counts)
}

// Returns the name of the first-ranked part, if it's ahead of this suspect.
fn outranked_by(suspect: Suspect, found: Findings) -> Text? {
  leader = try found.ranking.first()
  own = try found.ranking.first_where(dial => dial.cycle == suspect.cycle)
  if leader.outranks(own) { leader.name } else { none }
}

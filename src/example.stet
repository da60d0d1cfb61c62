// A sculpture that's part of the way through a run, so that a newcomer can see what the dials do.
import server/backend { Tx, User }
import server/private_rows { Private }
import ../share/cycles { Turn }
import ../share/noises { Noise }
import ./parts { PartDetails }
import ./runs
import ./sculptures
import ./state { Report, State }

const example_parts: List<PartDetails> = [
  PartDetails { name: "Beak lever", cycle: "5" },
  PartDetails { name: "Neck cam", cycle: "6" },
  PartDetails { name: "Fish drum", cycle: "7.5" },
  PartDetails { name: "Wing wheel", cycle: "12" },
  PartDetails { name: "Tail ratchet", cycle: "19" },
  PartDetails { name: "Moon carousel", cycle: "45" },
]

// The wing wheel clicks and the tail ratchet scrapes. The crew missed some of each, read the
// counter late at 66, and heard something else at 34.
const click_turns: List<Turn> = [5, 17, 29, 34, 53, 66, 77, 89, 101]
const scrape_turns: List<Turn> = [13, 32, 70, 108]

// Adds the example as one of the user's own sculptures, and returns its id.
export mutation add(user: User, edit db: State, edit tx: Tx) -> Text {
  id = sculptures.add(user, edit db, edit tx, "Night Heron (example)")
  for details in example_parts { parts.add(user, edit db, edit tx, id, details) }
  runs.start(user, edit db, edit tx, id, 1, "First test with the wings on")

  clicks = click_turns.map(turn => Noise { turn, kind: :click })
  scrapes = scrape_turns.map(turn => Noise { turn, kind: :scrape })

  // With `reports.add` in this loop, the prover can't show that the rules on reports are kept.
  // These noises all differ and the run has just begun, so it would save the same rows.
  for noise in clicks + scrapes {
    db.reports.insert((id, 1, user.id, tx.new_id()), Private(id, Report { noise, is_late: false }))
  }

  id
}

// How the page writes the things that several of its sections mention.
import locale
import ../../share/cycles { Cycle }
import ../../share/noises { NoiseKind }
import ../../share/suspects { Suspect }

// Gives words such as "1 turn" or "2 turns".
pub fn count_of_turns(count: Int) -> Text { count.with_noun("turn", "turns") }

// Gives the words that follow "every", such as "turn" or "7.5 turns".
pub fn period_of(cycle: Cycle) -> Text {
  if cycle.steps == cycle.steps_per_turn { "turn" } else { "{cycle.length()} turns" }
}

// Gives words such as "Wing or Tail".
pub fn names_of(suspect: Suspect) -> Text { locale.list(suspect.names, :disjunction) }

// A kind's name, after the bead that stands for it on a dial.
pub view KindLabel(kind: NoiseKind) { <span class="bead bead-{kind.name}">{kind.label}</span> }

// What helpers hear.
import ./cycles { Turn }

pub table NoiseKind | label: Str | plural: Str {
  click             | "Click"    | "clicks"
  scrape            | "Scrape"   | "scrapes"
}

pub data Noise { turn: Turn, kind: NoiseKind }

pub fn Noise.describe(self) -> Text { "{@kind.name} at turn {@turn}" }

// A filter of none lets every kind through.
pub fn Noise.passes(self, only: NoiseKind?) -> Bool { only is none or @kind == only }

// The same noise at the same turn counts once, however many times it was reported.
pub fn counted_once(reported: [Noise]) -> List<Noise> {
  claim every noise: Noise { result.has(noise) == reported.has(noise) }
  claim has_no_repeats(result)

  var seen = Set<Noise>(), noises = List<Noise>()
  for at, noise in reported {
    invariant every other: Noise { seen.has(other) == reported[..at].has(other) }
    invariant every other: Noise { seen.has(other) == noises.has(other) }
    invariant has_no_repeats(noises)

    if seen.has(noise) { continue }
    seen.add(noise)
    noises.push(noise)
  }

  noises
}

pub spec fn has_no_repeats(noises: [Noise]) -> Bool {
  every i in 0..noises.size {
    every j in 0..i { noises[i] != noises[j] }
  }
}

test "a noise counts once, but a click and a scrape at one turn are two" {
  (click, scrape) = (Noise { turn: 7, kind: :click }, Noise { turn: 7, kind: :scrape })
  expect counted_once([click, scrape, click, click]) == [click, scrape]
}

// Which stretch of a dial the page shades.
import ./dials { Dial }
import ./suspects { Suspect, are_apart }

// Gives where the stretch that's shaded on that dial begins.
pub fn start(suspects: [Suspect], dial: Dial) -> Int {
  // A suspect's dial shades the bunch that it's blamed for, and any other shades its busiest.
  claim if are_apart(suspects) {
    every suspect in suspects {
      if suspect.cycle == dial.cycle { result == suspect.bunch_start }
    }
  }

  claim if every suspect in suspects { suspect.cycle != dial.cycle } { result == dial.bunch_start }

  suspects.first_where(suspect => suspect.cycle == dial.cycle)?.bunch_start else dial.bunch_start
}

// How many crank turns a part takes to come round, and where a turn falls on its dial. Gears often
// make a cycle a fraction, and rounding one would smear a bunch round the dial as the turns add up.
// So all of this is in whole numbers.

// A reading of the turn counter.
pub type Turn = Int where 0 <= it <= 999_999, "Enter the counter's reading, from 0 to 999999."

pub const max_allowance = 2

// How many turns late a reading may be.
pub type Allowance = Int where 0 <= it <= max_allowance, "Choose an allowance of 0, 1 or 2 turns."

const max_cycle = 100_000
const max_steps_per_turn = 1_000

pub type Steps = Int where 1 <= it <= max_cycle * max_steps_per_turn
pub type StepsPerTurn = Int where 1 <= it <= max_steps_per_turn

// A cycle of `steps / steps_per_turn` turns. Its dial has `steps` positions, and each turn of the
// crank moves on by `steps_per_turn` of them. So 7.5 turns is a dial of 15 half turns.
pub data Cycle { steps: Steps, steps_per_turn: StepsPerTurn = 1 }

// Returns the remainder of `turn` divided by this cycle, in steps.
pub fn Cycle.position_of(self, turn: Turn) -> Int {
  claim 0 <= result < @steps
  claim any laps: Int { turn * @steps_per_turn == laps * @steps + result }

  turn * @steps_per_turn % @steps
}

// The steps that one sound's readings can spread over. A counter of whole turns makes that one turn
// more than the allowance.
pub fn Cycle.spread(self, allowance: Allowance) -> Int { (allowance + 1) * @steps_per_turn }

// The readings can't tell one moment of such a cycle from another.
pub fn Cycle.is_too_fast(self, allowance: Allowance) -> Bool { @steps <= @spread(allowance) }

// Whether this comes round a whole number of times in one of `other`.
pub fn Cycle.divides(self, other: Cycle) -> Bool {
  (other.steps * @steps_per_turn) % (@steps * other.steps_per_turn) == 0
}

// Whether the two cycles differ by less than a turn.
pub fn Cycle.is_near(self, other: Cycle) -> Bool {
  difference = @steps * other.steps_per_turn - other.steps * @steps_per_turn
  difference.abs() < @steps_per_turn * other.steps_per_turn
}

// How many of the dial's positions a bunch covers.
pub fn Cycle.stretch(self, allowance: Allowance) -> Steps { Steps(min(@spread(allowance), @steps)) }

// Whether `position` is in the stretch that begins at `start`, going past the top if need be.
pub fn Cycle.is_in_stretch(self, allowance: Allowance, start: Int, position: Int) -> Bool {
  claim if 0 <= position < @steps {
    result == any step in 0..(allowance + 1) * @steps_per_turn {
      (start + step).floor_mod(@steps) == position
    }
  }

  spec ahead = (position - start).floor_mod(@steps)
  prove if 0 <= position < @steps { (start + ahead).floor_mod(@steps) == position }
  (position - start).floor_mod(@steps) < @spread(allowance)
}

// ## Reading and writing

// The digits of `whole + above / below`, which may be too many for an Int.
data Written { whole: Text, above: Text = "0", below: Text = "1" }

// Whether this is a positive number in a form that `parse` reads, even one beyond the limits.
pub fn is_number(text: Str) -> Bool { split_number(text) is not none }

// Reads "12", "7.5", "40/12" or "3 1/3", and gives the cycle in its lowest terms.
pub fn parse(text: Str) -> Cycle? {
  written = try split_number(text)
  whole = try written.whole.parse_digits(10)
  (above, below) = (try written.above.parse_digits(10), try written.below.parse_digits(10))
  divisor = greatest_common_divisor(above, below)
  steps_per_turn = try StepsPerTurn.of(below / divisor)
  steps = i128(whole) * steps_per_turn + above / divisor
  if steps > max_cycle * steps_per_turn { return none }
  Cycle { steps: Steps(steps), steps_per_turn }
}

fn split_number(text: Str) -> Written? {
  written = split_fraction(text.trim()) else split_decimal(text.trim())
  Written { whole, above, below } = written
  are_digits = [whole, above, below].all(
    part => not part.is_empty() and part.bytes.all(byte => byte is '0'..='9')
  )
  if are_digits and not is_zero(whole + above) and not is_zero(below) { written } else { none }
}

fn split_fraction(text: Str) -> Written? {
  (before, some(below)) = text.cut('/') else return none
  (whole, some(above)) = before.trim().cut(' ')
    else return Written { whole: "0", above: before.trim(), below: below.trim() }
  Written { whole, above: above.trim(), below: below.trim() }
}

fn split_decimal(text: Str) -> Written {
  (whole, some(padded)) = text.cut('.') else return Written { whole: text }
  decimals = padded[..(padded.bytes.find_last_where(byte => byte != '0') else -1) + 1]
  Written { whole: "0{whole}", above: "0{decimals}", below: "1{"0".repeat(decimals.size)}" }
}

fn is_zero(digits: Str) -> Bool { digits.bytes.all(digit => digit == '0') }

fn greatest_common_divisor(a: Int, b: Int) -> Int {
  var divisor = a, rest = b
  while rest != 0 { (divisor, rest) = (rest, divisor % rest) }
  divisor
}

// Writes the cycle's length in turns, as `parse` reads it.
pub fn Cycle.length(self) -> Text { @in_turns(@steps) }

// Writes a number of steps as an exact number of turns, such as "4", "2.5" or "3 1/3".
pub fn Cycle.in_turns(self, steps: Int) -> Text {
  (whole, rest) = (steps / @steps_per_turn, steps % @steps_per_turn)
  if rest == 0 { return "{whole}" }
  for places in 1..=3 {
    scaled = rest * 10.pow(places)
    if scaled % @steps_per_turn == 0 {
      return "{whole}.{(scaled / @steps_per_turn).zero_pad(places)}"
    }
  }

  divisor = greatest_common_divisor(rest, @steps_per_turn)
  fraction = "{rest / divisor}/{@steps_per_turn / divisor}"
  if whole == 0 { fraction } else { "{whole} {fraction}" }
}

// Draws a dial as a toothed wheel, with 0 at the top. Each noise is a bead at the rim, and those in
// one place pile up toward the hub, so that a bunch points like a clock's hand.
import fields
import ../../share/cycles { Allowance, Cycle }
import ../../share/dials { Dial }
import ../../share/noises { Noise, NoiseKind }

const tooth_tip = 83.0
const rim = 74.0
const first_bead = 67.0
const deepest_pile = 56.0

// The noises at one position on a dial, in the order of their turns.
pub data Pile { key position: Int, noises: List<Noise> }

pub Pile is fields.Fields

pub fn piles_on(dial: Dial, noises: [Noise]) -> List<Pile> {
  var at_position = Map<Int, List<Noise>>()
  for i, noise in noises { at_position.get_or_insert(dial.positions[i], []).push(noise) }
  at_position
    .map((position, heard) => Pile { position, noises: heard.sorted_by(noise => noise.turn) })
    .sorted_by(pile => pile.position)
}

// `tallest` is the most beads that a pile may have. Dials that share it are drawn to one scale.
pub view DialFace(
  dial: Dial,
  noises: List<Noise>,
  tallest: Int,
  shading_start: Int,
  is_suspect: Bool,
) {
  live spacing = (deepest_pile / F64(max(tallest - 1, 1))).clamp(0.0, 9.5)
  live even_depth = @spacing * F64(noises.size) / F64(dial.cycle.steps)
  live closeness: Text = if dial.allowance == 0 {
    "together"
  } else {
    "in one {dial.allowance + 1}-turn stretch"
  }

  <svg
    class="face"
    class.suspect={is_suspect}
    viewBox="-110 -100 220 200"
    role="img"
    aria-label="The dial of {dial.name}, with {dial.bunch_size} of {noises.size} noises {@closeness}"
  >
    <Wheel cycle={dial.cycle}/>
    if dial.bunch_size > 1 and not dial.is_too_fast() {
      <path class="bunch" d={wedge(dial.cycle, dial.allowance, shading_start)}/>
    }
    if not noises.is_empty() {
      <circle
        class="even"
        r={(first_bead + @spacing / 2.0 - @even_depth).clamp(0.0, rim).to_fixed(1)}
      />
    }
    for pile in piles_on(dial, noises) {
      <Beads cycle={dial.cycle} pile={pile} spacing={@spacing}/>
    }
  </svg>
}

view Wheel(cycle: Cycle) {
  <path class="teeth" d={teeth(cycle)}/>
  <circle class="plate" r={rim}/>
  if cycle.steps <= 30 {
    for position in 0..cycle.steps {
      <line
        class="spoke"
        y2={-rim}
        transform="rotate({degrees(cycle, F64(position)).to_fixed(1)})"
      />
    }
  }
  <circle class="hub" r="4"/>
  for position in labeled_positions(cycle) {
    (x, y) = point(degrees(cycle, F64(position)), 93.0)
    <text x={(x * 1.03).to_fixed(1)} y={y.to_fixed(1)}>{cycle.in_turns(position)}</text>
  }
}

// Each kind's beads are the dots of one dotted line, so a pile of hundreds is as cheap as one.
view Beads(cycle: Cycle, pile: Pile, spacing: F64) {
  live step = spacing.clamp(0.0, deepest_pile / F64(max(pile.noises.size - 1, 1)))

  <g class="pile" transform="rotate({degrees(cycle, F64(pile.position)).to_fixed(1)})">
    for kind in NoiseKind.all {
      above = pile.noises.count(noise => Int(noise.kind) < Int(kind))
      count = pile.noises.count(noise => noise.kind == kind)
      if count > 0 {
        <line
          class="beads-{kind.name}"
          y1={(F64(above) * @step - first_bead).to_fixed(1)}
          y2={(F64(above + count - 1) * @step - first_bead + 0.2).to_fixed(1)}
          stroke-width={(@step - 1.0).clamp(5.5, 8.5).to_fixed(1)}
          stroke-dasharray="0 {@step.to_fixed(4)}"
        />
      }
    }
  </g>
}

// Labels up to 12 whole turns, at round numbers, and leaves room for the 0 at the top.
fn labeled_positions(cycle: Cycle) -> List<Int> {
  var gap: Int = cycle.steps_per_turn
  for turns in [1, 2, 5, 10, 25, 50, 100, 250, 500, 1_000, 5_000, 25_000] {
    gap = turns * cycle.steps_per_turn
    if gap * 12 >= cycle.steps { break }
  }

  List.filled_by(max((cycle.steps + gap / 2) / gap, 1), i => i * gap)
}

// A wheel has a tooth for each position, unless they'd be too few or too many to look like one.
fn teeth(cycle: Cycle) -> Text {
  count = if cycle.steps > 60 { 60 } else { cycle.steps * 12.ceil_div(cycle.steps) }
  var corners = List<Text>()
  for tooth in 0..count {
    for (offset, radius) in [(-0.3, rim), (-0.18, tooth_tip), (0.18, tooth_tip), (0.3, rim)] {
      corners.push(coordinates((F64(tooth) + offset) * 360.0 / F64(count), radius))
    }
  }

  "M{corners.join(" L")}Z"
}

// The slice of the wheel that holds a bunch.
fn wedge(cycle: Cycle, allowance: Allowance, bunch_start: Int) -> Text {
  start = degrees(cycle, F64(bunch_start) - 0.5)
  width = degrees(cycle, F64(cycle.stretch(allowance)))
  large_arc = if width > 180.0 { 1 } else { 0 }
  "M0 0 L{coordinates(start, rim)} A{rim} {rim} 0 {large_arc} 1 {coordinates(start + width, rim)}Z"
}

fn coordinates(angle: F64, radius: F64) -> Text {
  (x, y) = point(angle, radius)
  "{x.to_fixed(1)} {y.to_fixed(1)}"
}

fn degrees(cycle: Cycle, position: F64) -> F64 { 360.0 * position / F64(cycle.steps) }

fn point(angle: F64, radius: F64) -> (F64, F64) {
  (radius * angle.to_radians().sin(), -radius * angle.to_radians().cos())
}

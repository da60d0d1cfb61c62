// A close look at one dial, with the remainder of every turn, so that anyone can check it by hand.
import icons { Icon }
import extra/data_table
import widgets/dialog
import ../../share/cycles { Allowance, Cycle }
import ../../share/dials { Dial }
import ../../share/noises { Noise }
import ./dial_face { DialFace, Pile, piles_on }

pub view DialDetails(
  dial: Dial,
  noises: List<Noise>,
  shading_start: Int,
  is_suspect: Bool,
  on.close,
) {
  <dialog.Dialog class="details" aria-label="The dial of {dial.name}" on.close={on.close()}>
    <div class="row">
      <hgroup>
        <h2>{dial.name}</h2>
        <p>"Each noise sits at the remainder of its turn, divided by {dial.cycle.length()}."</p>
      </hgroup>
      <button class="ghost icon end" aria-label="Close" on.click={on.close()}>
        <Icon name={icons.x}/>
      </button>
    </div>
    <div class="halves">
      <DialFace
        dial={dial}
        noises={noises}
        tallest={dial.bunch_size}
        shading_start={shading_start}
        is_suspect={is_suspect}
      />
      <Remainders
        cycle={dial.cycle}
        allowance={dial.allowance}
        piles={piles_on(dial, noises)}
        shading_start={shading_start}
      />
    </div>
  </dialog.Dialog>
}

view Remainders(cycle: Cycle, allowance: Allowance, piles: List<Pile>, shading_start: Int) {
  live columns = [
    data_table.column("position", "Remainder", width: 120),
    data_table.column("turns", "Heard at turns", cell_class: "wrap", has_data: false),
  ]
  live table = data_table.table(piles, pile => "{pile.position}", @columns, is_paged: false)

  <data_table.Table
    table={@table}
    label="Remainders"
    empty="Nothing has been heard yet."
    cards={false}
    style.max-height="24rem"
  >
    view cell(pile, field) {
      if field == "position" {
        <span class.in-bunch={cycle.is_in_stretch(allowance, shading_start, pile.position)}>
          {cycle.in_turns(pile.position)}
        </span>
      } else {
        <span class="turns">
          for noise in pile.noises key noise.describe() {
            <span class="bead bead-{noise.kind.name}" title={noise.kind.label}>{noise.turn}</span>
          }
        </span>
      }
    }
  </data_table.Table>
}

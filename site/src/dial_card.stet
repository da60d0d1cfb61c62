// One part's place in the ranking, with its dial and the figures behind it.
import ../../share/dials { Dial }
import ../../share/shading
import ../../share/suspects
import ../../src/findings { Findings }
import ./dial_face { DialFace }
import ./labels { count_of_turns, names_of, period_of }

pub view DialCard(dial: Dial, found: Findings, on.open) {
  live is_suspect = suspects.include(found.suspects, dial)
  live shading_start = shading.start(found.suspects, dial)
  live tallest = found.ranking
      .filter(other => not other.is_too_fast())
      .map(other => other.bunch_size)
      .max()
    else 0
  live echoed = found.suspects.first_where(suspect => dial.cycle.divides(suspect.cycle))

  <li class="card dial" class.suspect={@is_suspect}>
    <div class="heading">
      if not found.noises.is_empty() { <span class="rank">{dial.rank_among(found.ranking)}</span> }
      <div>
        <h3>
          <button class="plain" aria-haspopup="dialog" on.click={on.open()}>{dial.name}</button>
        </h3>
        <small class="muted">"Every {period_of(dial.cycle)}"</small>
        if @is_suspect { <span class="sr-only">"Suspect"</span> }
      </div>
    </div>
    <DialFace
      dial={dial}
      noises={found.noises}
      tallest={@tallest}
      shading_start={@shading_start}
      is_suspect={@is_suspect}
    />
    if dial.cycle.is_too_fast(0) {
      <small class="muted">"It comes round too fast for the counter to tell."</small>
    } else if dial.is_too_fast() {
      <small class="muted">
        "It comes round too fast to tell with an allowance of {count_of_turns(dial.allowance)}."
      </small>
    } else if not found.noises.is_empty() {
      <div>
        <Score dial={dial}/>
        if @shading_start != dial.bunch_start {
          <small class="blamed">
            "It's blamed for the shaded bunch. Its rank and figures come from its busiest, which starts at remainder {dial.cycle.in_turns(dial.bunch_start)}."
          </small>
        }
        if not @is_suspect and @echoed is some(suspect) {
          <small class="echo">
            "It echoes {names_of(suspect)}, whose cycle is a multiple of its own."
          </small>
        }
      </div>
    }
  </li>
}

// The bar is the bunch's share of the noises, and its pale part is an even spread's.
view Score(dial: Dial) {
  live bunch = 100.0 * dial.bunch_share()
  live even = 100.0 * dial.even_share()

  <div class="score">
    <p><strong>"+{(@bunch - @even).to_fixed(1)}"</strong>" points over even"</p>
    <div class="bar" aria-hidden="true">
      <span class="even" style.width="{@even.round_to(1)}%"></span>
      <span class="excess" style.width="{(@bunch - @even).round_to(1)}%"></span>
    </div>
    <small class="muted">
      "Bunch: {dial.bunch_size} of {dial.positions.size}, or {@bunch.to_fixed(1)}%"
    </small>
    <small class="muted">"Even spread: {@even.to_fixed(1)}%"</small>
  </div>
}

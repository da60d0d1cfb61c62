// What a visitor sees: the idea, in two dials, beside the form for signing in.
import ../../share/cycles { Cycle, Steps, Turn }
import ../../share/dials
import ../../share/noises { Noise }
import ./dial_face { DialFace }
import ./sign_in { SignInForm }

const click_turns: List<Turn> = [2, 14, 26, 38, 50, 62]

pub view Welcome() {
  <main class="welcome">
    <div class="stack">
      <h1>"Which wheel is clicking?"</h1>
      <p class="pitch">
        "Crank your sculpture while helpers note the turn counter at each noise. The same six clicks scatter on an innocent part's dial, and pile up on the culprit's."
      </p>
      <div class="pair">
        <SampleDial name="A cam of 7 turns" turns={7} is_culprit={false}/>
        <SampleDial name="A wheel of 12 turns" turns={12} is_culprit={true}/>
      </div>
    </div>
    <SignInForm/>
  </main>
}

view SampleDial(name: Str, turns: Steps, is_culprit: Bool) {
  live clicks = click_turns.map(turn => Noise { turn, kind: :click })
  live dial = dials.wrap(name, Cycle { steps: turns }, 0, @clicks)

  <figure>
    <DialFace
      dial={@dial}
      noises={@clicks}
      tallest={@clicks.size}
      shading_start={@dial.bunch_start}
      is_suspect={is_culprit}
    />
    <figcaption class="muted">{name}</figcaption>
  </figure>
}

// The first screen has the sculptures that someone works on, and ways to get another.
import icons { Icon }
import router
import ../../src/example
import ../../src/sculptures { Summary }
import ./join_screen { JoinForm }
import ./layout { Field, Shell }

view HomeScreen() at "/" in Shell {
  live mine = await Server.sculptures.mine()

  <h1>"Your sculptures"</h1>
  if @mine.is_empty() {
    <div class="empty">
      <Icon name={icons.cog}/>
      <h2>"Nothing on the bench yet"</h2>
      <p>"Add a sculpture of your own, or join the crew of someone else's."</p>
      <button
        on.click={
          id = await Server.example.add()
          router.push("/sculptures/{id}/runs/1")
        }
      >
        "Try an example"
      </button>
    </div>
  } else {
    <div class="cards">
      for sculpture in @mine { <SculptureCard sculpture={sculpture}/> }
    </div>
  }
  <div class="columns">
    <NewSculpture/>
    <section>
      <h2>"Helping with someone else's?"</h2>
      <JoinForm/>
    </section>
  </div>
}

view SculptureCard(sculpture: Summary) {
  <a class="card stack" href="/sculptures/{sculpture.id}">
    <h2>{sculpture.title}</h2>
    <p class="muted">
      "{sculpture.part_count.with_noun("part", "parts")} · {sculpture.run_count.with_noun("run", "runs")}"
    </p>
    <div class="row">
      <span class="badge">
        if sculpture.my_role == :sculptor { "Yours" } else { "You're helping" }
      </span>
      if sculpture.run_in_progress is some(number) {
        <span class="badge success">"Run {number} in progress"</span>
      }
    </div>
  </a>
}

view NewSculpture() {
  <section>
    <h2>"Is your own sculpture making a noise?"</h2>
    <form
      on.submit={
        id = await Server.sculptures.add(form)
        router.push("/sculptures/{id}")
      }
    >
      <div class="fields">
        <Field label="Title" name="title" required autocomplete="off"/>
        <button class="primary">"Add sculpture"</button>
      </div>
    </form>
  </section>
}

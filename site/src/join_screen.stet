// Joining a crew, by a typed code or by a link that ends in one.
import router
import ../../src/crew
import ./layout { Field, Shell }

view JoinScreen() at "/join" in Shell {
  <title>"Join a crew"</title>
  <div class="card stack sign-in">
    <h1>"Lend an ear"</h1>
    <p>"Join a sculpture's crew to report the noises that you hear while it's cranked."</p>
    <JoinForm key={router.fragment()} code={router.fragment()}/>
  </div>
}

pub view JoinForm(code: Str = "") {
  // allow(unchecked-edit): The code comes from a link, and replaces nothing that's saved.
  <form
    on.submit={
      id = await Server.crew.join(form)
      router.push("/sculptures/{id}")
    }
  >
    <div class="fields">
      <Field
        label="Crew code"
        name="code"
        value={code}
        required
        autocomplete="off"
        autocapitalize="characters"
      />
      <button class.primary={not code.is_empty()}>"Join the crew"</button>
    </div>
  </form>
}

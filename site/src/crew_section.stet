// Who is on a sculpture's crew. Its sculptor also sees the code that lets others join.
import avatar { Avatar }
import browser
import icons { Icon }
import router
import widgets/dialog
import widgets/toasts
import ../../src/crew { Crew, CrewMember }
import ../../src/sculptures { Summary }
import ./layout { IconButton }

pub view CrewSection(sculpture: Summary, everyone: Crew) {
  live is_sculptor = sculpture.my_role == :sculptor

  fn leave() {
    detail = "Your reports will stay. To come back, you'll need the crew's code."
    if await dialog.confirm("Leave this crew?", detail, accept: "Leave") {
      await Server.crew.leave(sculpture.id)
      router.push("/")
    }
  }

  <section id="crew">
    <h2>"Crew"</h2>
    <ul class="list">
      for member in everyone.members {
        <li>
          <Avatar name={member.name}/>
          <div><span class="name">{member.name}</span><small>{member.role.name}</small></div>
          if @is_sculptor and member.role == :helper {
            <RemoveButton sculpture_id={sculpture.id} member={member}/>
          }
        </li>
      }
    </ul>
    if everyone.code is some(code) { <CrewCode sculpture_id={sculpture.id} code={code}/> }
    if not @is_sculptor {
      <div><button on.click={await leave()}>"Leave this crew"</button></div>
    }
  </section>
}

view RemoveButton(sculpture_id: Str, member: CrewMember) {
  fn remove() {
    detail =
      "Their reports will stay. The crew's code will change, so that they can't use it again."
    if await dialog.confirm(
      "Remove {member.name}?",
      detail,
      accept: "Remove",
      is_destructive: true,
    ) {
      await Server.crew.remove(sculpture_id, member.id)
    }
  }

  <IconButton label="Remove {member.name}" on.click={await remove()}>
    <Icon name={icons.x}/>
  </IconButton>
}

view CrewCode(sculpture_id: Str, code: Str) {
  // A browser doesn't send what follows the # to any server, so the code stays out of access logs.
  fn copy_link() {
    if await Clipboard.write("{window.location.origin}/join#{code}") {
      toasts.show("The link is copied. Send it to your helpers.", kind: :success)
    } else {
      toasts.show("The link couldn't be copied. Read out the code instead.", kind: :error)
    }
  }

  fn renew() {
    detail = "The old code and its link will stop working. Everyone on the crew will stay."
    if await dialog.confirm("Change the code?", detail, accept: "Change it") {
      await Server.crew.renew_code(sculpture_id)
    }
  }

  <div class="card stack">
    <p class="muted">"Helpers sign in and join with this code."</p>
    <p class="crew-code">{code}</p>
    <div class="row">
      <button class="small" on.click={await copy_link()}>
        <Icon name={icons.link}/>"Copy link"
      </button>
      <button class="small" on.click={await renew()}>"Change the code"</button>
    </div>
  </div>
}

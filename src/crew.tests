import test_tabs { css, open_tab }
import server/scenarios { becomes_true }
import ./account { join_by_form, joined }
import ./helpers/studio { add_heron, code_of, member_id, new_helper }
import ./main { play }

with scenarios

test "a newcomer follows the sculptor's link, makes an account and joins" with test_tabs {
  play(() => {
    ann = joined("ann")
    id = add_heron(ann)
    bench = ann.open_tab("/sculptures/{id}")
    bench.click("Copy link")
    link = bench.copied() else panic("nothing was copied")
    expect link.starts_with("http")
      and link.ends_with("/join#{code_of(ann, id)}")
      and not link.contains(id)

    phone = open_tab("/join#{code_of(ann, id)}", browser: "phone")
    join_by_form(phone, "abe")
    phone.click("Join the crew")
    expect phone.texts(css("h1")) == ["Heron"] and not phone.screen().contains(code_of(ann, id))
    expect not phone.is_visible("Add part") and not phone.is_visible("Edit Wing")
    expect becomes_true(2s, () => bench.texts(css("#crew .name")) == ["ann", "abe"])
  })
}

test "a helper types the code, in any case, and can leave again" with test_tabs {
  play(() => {
    ann = joined("ann")
    (id, tab) = (add_heron(ann), joined("bo").open_tab("/"))
    tab.type("Crew code", "AAAA-BBBB-CCCC")
    tab.click("Join the crew")
    expect tab.is_visible("No crew has that code. Ask the sculptor for the newest one.")
    tab.type("Crew code", code_of(ann, id).lower_ascii().replace("-", " "))
    tab.click("Join the crew")
    tab.click("Leave this crew")
    tab.click("Leave")
    expect tab.is_visible("Nothing on the bench yet")
  })
}

test "someone who is removed loses their screen, and can't come back with their code"
    with test_tabs {
  play(() => {
    ann = joined("ann")
    id = add_heron(ann)
    (bo, old_code) = (new_helper("bo", ann, id), code_of(ann, id))
    (bench, phone) = (ann.open_tab("/sculptures/{id}"), bo.open_tab("/sculptures/{id}"))
    bench.click("Remove bo")
    bench.click("Remove")
    expect becomes_true(
      5s,
      () => phone.is_visible("That sculpture has been deleted, or you aren't on its crew."),
    )
    expect bo.send(Server.crew.join(old_code)) fails e and e.kind is :invalid
  })
}

test "changing the code stops the old one, and keeps the crew" with test_tabs {
  play(() => {
    ann = joined("ann")
    id = add_heron(ann)
    (_, old_code) = (new_helper("bo", ann, id), code_of(ann, id))
    tab = ann.open_tab("/sculptures/{id}")
    tab.click("Change the code")
    tab.click("Change it")
    expect tab.is_visible(code_of(ann, id)) and tab.texts(css("#crew .name")) == ["ann", "bo"]
    expect joined("cy").send(Server.crew.join(old_code)) fails e and e.kind is :invalid
  })
}

test "a sculptor can't lose their place by joining, leaving or removing themselves" {
  play(() => {
    ann = joined("ann")
    id = add_heron(ann)
    expect ann.send(Server.crew.join(code_of(ann, id))) == id
    expect ann.send(Server.crew.leave(id)) fails e
      and e.message == "A sculptor can't leave their own sculpture."
    expect ann.send(Server.crew.remove(id, member_id(ann, id, "ann"))) fails e
      and e.kind is :not_found
    expect ann.send(Server.sculptures.one(id)).my_role == :sculptor
  })
}

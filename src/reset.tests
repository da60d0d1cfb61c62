import test_tabs { open_tab }
import server/scenarios { anonymous, checkpoint, wait }
import ./account { joined, mailed_code, sign_in_by_form, signed_in }
import ./main { play }
import ./people { id_of }

test "a mailed link replaces a forgotten password, and works once" with scenarios, test_tabs {
  play(() => {
    (old_session, tab, since) = (joined("ann"), open_tab("/"), checkpoint())
    tab.click("Forgot your password?")
    tab.type("Email", "ann@example.com")
    tab.click("Send a link")
    code = mailed_code("ann", since)

    tab.visit("/reset#{code}")
    tab.type("Password", "another-password")
    tab.click("Set password")
    tab.click("Sign in with it")
    sign_in_by_form(tab, "ann", "another-password")
    expect tab.is_visible("Sign out")
    expect old_session.send(Server.account.my_name()) fails e and e.kind is :signed_out
    expect anonymous().send(Server.reset.set_password(code, "a-third-password")) fails _
  })
}

// The request search can't follow a mailed link, so this tries one after any two of these.
type Meanwhile = nothing | used | withdrawn | disabled | promoted | invited_again | a_month_passes

test "an invitation's link works only until it's used, ended or replaced" with scenarios {
  set_time_limit(2m)
  (first, second) = (Meanwhile.all[each(0..7)], Meanwhile.all[each(0..7)])
  play(() => {
    since = checkpoint()
    inviting = Server.people.invite("Ann", "ann@example.com", :member)
    signed_in("admin").send(inviting)
    (code, id) = (mailed_code("ann", since), id_of(signed_in("admin"), "ann"))
    for event in [first, second] {
      wait(10m)
      admin = signed_in("admin")
      reply = match event {
        :nothing => continue
        :used => anonymous().post_call(Server.reset.set_password(code, "a-password"))
        :withdrawn => admin.post_call(Server.people.withdraw(id))
        :disabled => admin.post_call(Server.people.set_disabled(id, true))
        :promoted => admin.post_call(Server.people.set_role(id, :staff))
        :invited_again => admin.post_call(inviting)
        :a_month_passes => {
          wait(720h)
          continue
        }
      }

      expect reply.status() < 500
    }

    wait(1m)
    is_live = [first, second].all(event => event is :nothing | :promoted)
    last_try = anonymous().post_call(Server.reset.set_password(code, "the-last-password"))
    expect last_try.status() == if is_live { 200 } else { 400 }
    signing_in =
      anonymous().post_call(Server.account.sign_in("ann@example.com", "the-last-password"))
    expect (signing_in.status() == 200) == is_live
  })
}

import test_tabs { css, open_tab }
import server/scenarios { Reply, anonymous, checkpoint }
import ./main { play }
import ./helpers/accounts { mailed_code, receptionist, sign_in_by_form, signed_in }

fn post_join(name: Str, code: Text?) -> Reply {
  anonymous().post_call(Server.account.join(name, "{name}@example.com", "a-password", code))
}

test "signing in takes the right password, which its owner can change" with scenarios, test_tabs {
  play(() => {
    (_, tab) = (receptionist("ann"), open_tab("/"))
    sign_in_by_form(tab, "ann", "a-wrong-one")
    expect tab.is_visible("Those details don't match an account.")
    sign_in_by_form(tab, "ann", "a-password")
    tab.visit("/account")
    tab.type("Current password", "a-password")
    tab.type("New password", "another-password")
    tab.click("Change password")
    expect tab.is_visible("Your password has been changed.")
  })
}

test "nobody joins without the code that was mailed to their address" with scenarios {
  play(() => {
    since = checkpoint()
    _ = post_join("ann", none)
    code = if anyone_may_join { mailed_code("ann", since) } else { "" }
    refusal = if anyone_may_join { "That code is wrong" } else { "You need an invitation" }
    expect post_join("bo", code).contains(refusal)
    expect anonymous().send(Server.account.sign_in("bo@example.com", "a-password")) fails _
  })
}

test "a visitor can only sign in or ask for a new password" with scenarios, test_tabs {
  play(() => {
    tab = open_tab("/")
    expect tab.texts(css("button")) == ["Sign in"]
    expect tab.texts(css("a")) == ["Forgot your password?"]
    refusal = post_join("ann", none)
    expect refusal.status() == 403 and refusal.contains("You need an invitation to join.")
  })
}

test "the first lead dentist gives their own name" with scenarios, test_tabs {
  play(() => {
    lead = signed_in("admin")
    tab = lead.open_tab("/account")
    tab.type("Your name", "Dr. Okafor")
    tab.click("Change name")
    expect lead.send(Server.account.me())
      == Me { name: "Dr. Okafor", is_dentist: true, is_lead: true }
  })
}

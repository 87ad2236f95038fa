import test_tabs { css, open_tab }
import server/scenarios { anonymous }
import ./main { play }
import ./helpers/accounts { can_sign_in, receptionist, sign_in_by_form, signed_in }

test "signing in takes the right password, which its owner can change" with scenarios, test_tabs {
  play(() => {
    (_, tab) = (receptionist("ann"), open_tab("/"))
    sign_in_by_form(tab, "ann", "a-wrong-one")
    expect tab.is_visible("Those details don't match an account.")
    sign_in_by_form(tab, "ann", "a-password")
    tab.visit("/account")
    tab.type("Current password", "a-password")
    tab.type("New password", "another-password")
    tab.click("Change password")
    expect tab.is_visible("Your password has been changed.")
  })
}

test "a visitor can only sign in or ask for a new password" with scenarios, test_tabs {
  play(() => {
    tab = open_tab("/")
    expect tab.texts(css("button")) == ["Sign in"]
    expect tab.texts(css("a")) == ["Forgot your password?"]
  })
}

test "a call to join is refused, with or without a code, and makes no account" with scenarios {
  play(() => {
    for code in [none, some(Text("")), some(Text("123456"))] {
      joining = Server.account.join("bo", "bo@example.com", "a-password", code)
      refusal = anonymous().post_call(joining)
      expect refusal.status() == 403 and refusal.contains("You need an invitation to join.")
    }

    expect not can_sign_in("bo")
  })
}

test "the first lead dentist gives their own name" with scenarios, test_tabs {
  play(() => {
    lead = signed_in("admin")
    tab = lead.open_tab("/account")
    tab.type("Your name", "Dr. Okafor")
    tab.click("Change name")
    expect lead.send(Server.account.me())
      == Me { name: "Dr. Okafor", is_dentist: true, is_lead: true }
  })
}

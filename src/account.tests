import test_tabs { open_tab }
import server/scenarios
import ./main { play }
import ./helpers/accounts { beekeeper, crew, sign_in_by_form }

test "signing in takes the right password, which its owner can change" with scenarios, test_tabs {
  play(() => {
    (_, tab) = (crew("ann"), open_tab("/account"))
    sign_in_by_form(tab, "ann", "a-wrong-one")
    expect tab.is_visible("Those details don't match an account.")
    sign_in_by_form(tab, "ann", "a-password")
    tab.type("Current password", "a-password")
    tab.type("New password", "another-password")
    tab.click("Change password")
    expect tab.is_visible("Your password has been changed.")
  })
}

test "the beekeeper can change her name, and the crew can't take it" with scenarios, test_tabs {
  play(() => {
    tab = beekeeper().open_tab("/account")
    tab.type("Your name", "Bea")
    tab.click("Change name")
    expect beekeeper().send(Server.account.me()).name == "Bea"
    expect crew("cal").send(Server.account.rename(Edit.of("cal", "Bea"))) fails e
      and e.kind is :forbidden
  })
}

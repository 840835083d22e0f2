import test_tabs { open_tab }
import server/scenarios { anonymous, checkpoint, wait }
import ./helpers/accounts { joined, sign_in_by_form, signed_in }
import ./helpers/mailbox { all_mail }
import ./main { play }

test "signing in takes the right password, which its owner can change" with scenarios, test_tabs {
  play(() => {
    (_, tab) = (joined("ann"), open_tab("/"))
    sign_in_by_form(tab, "ann", "a-wrong-one")
    expect tab.is_visible("Those details don't match an account.")
    sign_in_by_form(tab, "ann", "a-password")
    tab.visit("/account")
    tab.type("Current password", "a-password")
    tab.type("New password", "another-password")
    tab.click("Change password")
    expect tab.is_visible("Your password has been changed.")
  })
}

test "nobody joins without an invitation, since a second account is a second chance"
    with scenarios {
  play(() => {
    since = checkpoint()
    code = each("null", `""`, `"123456"`)
    body = `{"name":"Bo","email":"bo@example.com","password":"a-password","code":` + code + "}"
    reply = anonymous().post("/_calls/account/join", body)
    expect reply.status() == 403 and reply.text_at("message") == "You need an invitation to join."
    expect anonymous().send(Server.account.sign_in("bo@example.com", "a-password")) fails _
    wait(1m)
    expect all_mail(since).is_empty()
  })
}

test "the first admin replaces the name that she was given" with scenarios, test_tabs {
  play(() => {
    tab = signed_in("admin").open_tab("/account")
    tab.type("Your name, as other members see it", "Marta Lind")
    tab.click("Save name")
    expect signed_in("admin").send(Server.account.my_name()) == "Marta Lind"
  })
}

import test_tabs { open_tab }
import server/scenarios { TestClient, anonymous }
import ./log
import ./main { play }
import ./testing/accounts { joined, sign_in_by_form, signed_in }

test "signing in takes the right password, which its owner can change" with scenarios, test_tabs {
  play(() => {
    (_, tab) = (joined("ann"), open_tab("/"))
    sign_in_by_form(tab, "ann", "a-wrong-one")
    expect tab.is_visible("Those details don't match an account.")
    sign_in_by_form(tab, "ann", "a-password")
    tab.visit("/account")
    tab.type("Current password", "a-password")
    tab.type("New password", "another-password")
    tab.click("Change password")
    expect tab.is_visible("Your password has been changed.")
  })
}

test "nobody joins without an invitation" with scenarios {
  play(() => {
    details = `"name": "bo", "email": "bo@example.com", "password": "a-password"`
    code = each("", `, "code": null`, `, "code": ""`, `, "code": "123456"`)
    reply = anonymous().post("/_calls/account/join", "\{{details}{code}}")
    expect reply.status() == 403 and reply.contains("You need an invitation to join.")
    expect anonymous().send(Server.account.sign_in("bo@example.com", "a-password")) fails _
  })
}

test "an account's 21st sign-in ends its first" with scenarios {
  play(() => {
    var devices: List<TestClient> = [joined("ann")]
    for _ in 0..20 { devices.push(signed_in("ann")) }
    reading = Server.log.page(:everything, 1)
    expect devices[0].send(reading) fails e and e.kind is :signed_out
    for device in devices[1..] { expect device.send(reading).entries.is_empty() }
  })
}

// Who may create their own account.
import test_tabs { css, open_tab }
import server/scenarios { checkpoint, start, wait }
import ./main { play }

with scenarios

const refusal = "You need an invitation to join."

test "a stranger is told that they need an invitation, and is mailed nothing" with test_tabs {
  play(() => {
    start(["JOIN_DOMAINS=example.com, example.org"])
    (tab, since) = (open_tab("/"), checkpoint())
    tab.click("Create an account")
    tab.type("Email", each("x@other.test", "x@sub.example.com", "x@badexample.com"))
    tab.type("Name", "X")
    tab.type("Password", "a-password")
    tab.click("Join")
    wait(30s)
    expect tab.has_text(css("form"), refusal) and since.outgoing_calls("MAIL").is_empty()
  })
}

// Who may create their own account.
import test_tabs { css, open_tab }
import server/scenarios { Reply, anonymous, checkpoint, last_as_reply, start, wait }
import ./account
import ./main { play }

with scenarios

const refusal = "You need an invitation to join."

fn post_join(email: Str, code: Text? = none) -> Reply {
  anonymous().post_call(Server.account.join("Someone", email, "a-password", code))
}

// Asks to join, and returns the code that's mailed.
fn code_for(email: Str) -> Text {
  since = checkpoint()
  expect post_join(email).status() == 200
  scenarios.wait_for(20s, () => not since.outgoing_calls("MAIL").is_empty())
  Text(last_as_reply(since.outgoing_calls("MAIL")).body.lines()[0])
}

fn can_sign_in(email: Str) -> Bool {
  anonymous().post_call(Server.account.sign_in(email, "a-password")).status() == 200
}

test "a stranger is told that they need an invitation, and is mailed nothing" with test_tabs {
  play(() => {
    start(["JOIN_DOMAINS=example.com, example.org"])
    (tab, since) = (open_tab("/"), checkpoint())
    tab.click("Create an account")
    tab.type("Email", each("x@other.test", "x@sub.example.com", "x@badexample.com"))
    tab.type("Name", "X")
    tab.type("Password", "a-password")
    tab.click("Join")
    wait(30s)
    expect tab.has_text(css("form"), refusal) and since.outgoing_calls("MAIL").is_empty()
  })
}

// Each is a different domain, spelled in two ways.
table Domain | lower: Str         | mixed: Str {
  plain      | "example.com"      | "Example.COM"
  sibling    | "example.org"      | "EXAMPLE.org"
  below      | "sub.example.com"  | "SUB.example.com"
  same_end   | "badexample.com"   | "badEXAMPLE.com"
  same_start | "example.com.test" | "example.com.TEST"
  shorter    | "example.co"       | "example.CO"
}

fn Domain.spelled(self, is_mixed: Bool) -> Str {
  if is_mixed { @mixed } else { @lower }
}

test "just those at a listed domain get a code, or get in by an earlier one" (
  listed: List<(Domain, Bool)>,
  own: Domain,
  is_mixed: Bool,
  has_spaces: Bool,
) {
  play(() => {
    email: Text = "example.com@{own.spelled(is_mixed)}"
    earlier_code = code_for(email)
    gap = if has_spaces { " " } else { "" }
    start(["JOIN_DOMAINS={listed.map(it => "{gap}{it.0.spelled(it.1)}{gap}").join(",")}"])

    is_welcome = listed.is_empty() or listed.any(it => it.0 == own)
    since = checkpoint()
    expect post_join(email).contains(refusal) != is_welcome
    wait(30s)
    expect since.outgoing_calls("MAIL").is_empty() != is_welcome
    expect post_join(email, code: earlier_code).contains(refusal) != is_welcome
    expect can_sign_in(email) == is_welcome
  })
}

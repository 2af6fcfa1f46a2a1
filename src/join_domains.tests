// Who may create their own account.
import test_tabs { css, open_tab }
import server/scenarios { Reply, anonymous, checkpoint, start, wait }
import ./account { mailed_code, signed_in }
import ./main { play }
import ./people
import ./reset

with scenarios

const refusal = "You need an invitation to join."

fn post_join(email: Str, code: Text? = none) -> Reply {
  anonymous().post_call(Server.account.join("Someone", email, "a-password", code))
}

// Asks to join, and returns the code that's mailed.
fn code_for(email: Str) -> Text {
  since = checkpoint()
  expect post_join(email).status() == 200
  (name, some(domain)) = email.cut('@') else panic("it's an address")
  mailed_code(name, since, domain: domain)
}

fn can_sign_in(email: Str) -> Bool {
  anonymous().post_call(Server.account.sign_in(email, "a-password")).status() == 200
}

test "a stranger is told that they need an invitation, and is mailed nothing" with test_tabs {
  play(() => {
    start(["JOIN_DOMAINS=example.com, example.org"])
    (tab, since) = (open_tab("/"), checkpoint())
    tab.click("Create an account")
    tab.type("Email", each("x@other.test", "x@sub.example.com", "x@badexample.com"))
    tab.type("Name", "X")
    tab.type("Password", "a-password")
    tab.click("Join")
    wait(30s)
    expect tab.has_text(css("form"), refusal) and since.outgoing_calls("MAIL").is_empty()
  })
}

test "the listed domains can join, and staff can invite anyone" {
  play(() => {
    start(["JOIN_DOMAINS=example.com, example.org"])
    for email in ["di@EXAMPLE.com", "ed@example.org"] {
      expect post_join(email, code: code_for(email)).status() == 200 and can_sign_in(email)
    }

    since = checkpoint()
    signed_in("admin").send(Server.people.invite("X", "x@other.test", :member))
    anonymous()
      .send(Server.reset.set_password(mailed_code("x", since, domain: "other.test"), "a-password"))
    expect can_sign_in("x@other.test")
  })
}

test "once the setting is made, an account carries on, but a code that was mailed is refused" {
  play(() => {
    _ = post_join("y@other.test", code: code_for("y@other.test"))
    code = code_for("z@other.test")
    start(["JOIN_DOMAINS=example.com"])
    expect post_join("z@other.test", code: code).contains(refusal)
    expect anonymous().send(Server.reset.set_password(code, "a-password")) fails _
    expect can_sign_in("y@other.test") and not can_sign_in("z@other.test")
  })
}

test "an entry that's blank or has an @ stops the server, which says why" {
  (value, why) = each(
    ("@example.com", "has an @"),
    ("example.com, ed@example.org", "has an @"),
    ("example.com,,example.org", "is blank"),
    ("example.com, ", "is blank"),
    (",", "is blank"),
    (" ", "is blank"),
  )

  play(() => {
    scenarios.kill()
    since = checkpoint()
    start(["JOIN_DOMAINS={value}"])
    expect not scenarios.program_is_running() and since.exit_codes() == [2]
    expect since.was_logged("JOIN_DOMAINS: an entry {why}")
  })
}

test "only what follows the last @ counts, in any script" {
  domains = JoinDomains { listed: ["example.com", "Müller.de"] }
  for email in ["x@other.test@example.com", "x@mÜller.de"] { expect domains.admits(email) }
  for email in ["x@example.com@other.test", "example.com", "x@", "", "x@muller.de"] {
    expect not domains.admits(email)
  }
}

// Each is a different domain, spelled in two ways.
table Domain | lower: Str         | mixed: Str {
  plain      | "example.com"      | "Example.COM"
  sibling    | "example.org"      | "EXAMPLE.org"
  below      | "sub.example.com"  | "SUB.example.com"
  same_end   | "badexample.com"   | "badEXAMPLE.com"
  same_start | "example.com.test" | "example.com.TEST"
  shorter    | "example.co"       | "example.CO"
}

fn Domain.spelled(self, is_mixed: Bool) -> Str {
  if is_mixed { @mixed } else { @lower }
}

test "just those at a listed domain get a code, or get in by an earlier one" (
  listed: List<(Domain, Bool)>,
  own: Domain,
  is_mixed: Bool,
  has_spaces: Bool,
) {
  play(() => {
    email: Text = "example.com@{own.spelled(is_mixed)}"
    earlier_code = code_for(email)
    gap = if has_spaces { " " } else { "" }
    start(["JOIN_DOMAINS={listed.map(it => "{gap}{it.0.spelled(it.1)}{gap}").join(",")}"])

    is_welcome = listed.is_empty() or listed.any(it => it.0 == own)
    since = checkpoint()
    expect post_join(email).contains(refusal) != is_welcome
    wait(30s)
    expect since.outgoing_calls("MAIL").is_empty() != is_welcome
    expect post_join(email, code: earlier_code).contains(refusal) != is_welcome
    expect can_sign_in(email) == is_welcome
  })
}

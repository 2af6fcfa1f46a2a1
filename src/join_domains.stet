// The setting JOIN_DOMAINS, which lists the email domains whose people may create an account.
import settings
import unicode

pub type JoinDomains { listed: List<Text> }

// Fails if an entry is wrong. `settings.list` would drop a blank one, so "," would let anyone in.
pub fn from_settings() -> JoinDomains {
  value = settings.text("JOIN_DOMAINS") else return JoinDomains { listed: [] }
  listed = value.split(',').list().map(entry => Text(unicode.trim(entry)))
  if listed.any(entry => entry.is_blank()) {
    fail settings.invalid("JOIN_DOMAINS", "an entry is blank. Look for a stray comma or space")
  }

  if listed.any(entry => entry.has('@')) {
    fail settings.invalid("JOIN_DOMAINS", "an entry has an @ in it. Write just the domain")
  }

  JoinDomains { listed }
}

pub fn JoinDomains.admits(self, email: Str) -> Bool {
  if @listed.is_empty() { return true }
  (_, some(domain)) = email.cut_last('@') else return false
  folded = unicode.fold_simple(domain)
  @listed.any(entry => unicode.fold_simple(entry) == folded)
}

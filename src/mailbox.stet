// Tells which senders share a mailbox, and so share the daily limit on requests.
import unicode

// Two addresses have the same key if they differ only in their capitals and +tags.
pub fn key(address: Str) -> Text {
  (local_part, some(domain)) = address.cut('@') else return unicode.fold_simple(address)
  unicode.fold_simple("{local_part.cut('+').0}@{domain}")
}

// The rule and the code both count by `key`, so only this would notice a mistake in it.
pub proof fn drops_only_the_tag(address: Str, untagged: Str, name: Str, tag: Str, domain: Str) {
  require not name.has('+') and not name.has('@') and not tag.has('@')
  require untagged == "{name}@{domain}"
  require address == untagged or address == "{name}+{tag}@{domain}"
  claim key(address) == unicode.fold_simple(untagged)
}

// Says what was pasted, but plays no part in the verdicts.
import ../rules/english { listed }
import ../rules/selector { Selector }
import ../rules/unread

pub view UnreadRules(text: Str, selectors: [Selector]) {
  if unread.has_other_rule(text, selectors) {
    <p class="notice" role="status">
      "Only "<code>{selectors.map(selector => selector.source).join(", ")}</code>
      " was read. This field also holds a later or a nested rule, which was left out."
    </p>
  }
}

pub view LostParts(names: [Text]) {
  if names.is_empty() { return }

  tags = listed(names.map(name => "<{name}>"))

  <p class="notice" role="status">
    "The browser threw away each {tags} that has no <table> around it."
  </p>
}

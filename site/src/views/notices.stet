// Says what was pasted, but plays no part in the verdicts.
import ../rules/selector { Selector }
import ../rules/unread

pub view UnreadRules(text: Str, selectors: [Selector]) {
  if unread.has_other_rule(text, selectors) {
    <p class="notice" role="status">
      "Only "<code>{selectors.map(selector => selector.source).join(", ")}</code>
      " was read. This field also holds a later or a nested rule, which was left out."
    </p>
  }
}

// Makes selectors and untidy markup. The seed is fixed, so every run tries the same ones.
let seed = 1;
const below = limit => (seed = (seed * 48271) % 2147483647) % limit;
const oneOf = choices => choices[below(choices.length)];
const several = (least, most, make) => Array.from({ length: least + below(most - least + 1) }, make);

const tags = "div div p a li ul b fieldset legend input button table td svg style".split(" ");
const attributes = [
  "class=a", "class=a", "class='a b'", "class=A", "class=md:x", "id=x", "href=/a.pdf", "disabled",
  "type=TEXT", "lang=en-GB", "title='Tea pot'", "title",
];
const parts = [
  ".a", ".a", ".b", ".A", ".md\\:x", ".\\61 ", "#x", "[title]", "[title='']", "[title~=pot]",
  "[title^=tea]", "[title^=tea i]", "[title*='a p']", "[HREF$='.pdf']", "[type=text]", "[lang|=en]",
  ":root", ":empty", ":any-link", ":disabled", ":enabled", ":first-child", ":last-child",
  ":only-child", ":first-of-type", ":last-of-type", ":only-of-type", ":nth-child(odd)",
  ":nth-last-child(-n + 2)", ":nth-of-type(2)", ":nth-last-of-type(3n-1)", ":hover", ":lang(en)",
];
const combinators = [" ", " ", " > ", "+", " ~ "];

function part(depth) {
  if (depth === 0 || below(3) > 0) return oneOf(parts);
  const opening = oneOf([
    ":is(", ":where(", ":not(", ":not(", ":nth-child(even of ", ":nth-last-child(1 of ",
    ":has(", ":has(> ", ":has(+ ", ":has(~ ",
  ]);
  const inner = opening.startsWith(":has") ? 0 : depth - 1;
  return `${opening}${several(1, 2, () => selector(inner)).join(", ")})`;
}

function compound(depth) {
  const tag = oneOf(["", "", "*", "DIV", oneOf(tags)]);
  return tag + several(tag ? 0 : 1, tag ? 1 : 2, () => part(depth)).join("");
}

export function selector(depth = 2) {
  return compound(depth) + several(0, depth, () => oneOf(combinators) + compound(depth)).join("");
}

export function markup(depth = 2) {
  return several(1, 2, () => {
    const tag = oneOf(tags);
    const inside = depth > 0 ? markup(depth - 1) : oneOf(["", "", " ", "text", "<!-- -->"]);
    const end = below(5) > 0 ? `</${tag}>` : "";
    return `<${tag} ${several(0, 2, () => oneOf(attributes)).join(" ")}>${inside}${end}`;
  }).join("");
}

// Corners that random cases are unlikely to reach, as markup and the selectors to try on it.
export const corners = [
  [
    "<svg viewBox=0><linearGradient/><a xlink:href=x /><foreignObject><p type=A></p></foreignObject></svg>",
    ["linearGradient", "[viewBox]", "foreignObject > P[TYPE=a]", ":any-link", "[href]"],
  ],
  [
    "<select><optgroup disabled><option></optgroup><option><option disabled></select>",
    [":disabled", ":enabled"],
  ],
  [
    "<fieldset disabled><select><option></select></fieldset><select disabled><optgroup><option>",
    [":disabled", ":enabled"],
  ],
  [
    "<html class=a><meta charset=utf-8><title>T</title><body id=b><template><p></template><p>",
    [".a > #b > *", "head > :last-child", ":empty", "p", "body:first-child", ":is()"],
  ],
];

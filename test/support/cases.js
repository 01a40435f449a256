// Makes selectors and untidy markup.
import { below, oneOf, several } from "./chance.js";

const tags = "div div p a li ul b fieldset legend input button table td svg style".split(" ");
const attributes = [
  "class=a", "class=a", "class='a b'", "class=A", "class=md:x", "id=x", "href=/a.pdf", "disabled",
  "type=TEXT", "lang=en-GB", "title='Tea pot'", "title",
];
const simpleParts = [
  ".a", ".a", ".b", ".A", ".md\\:x", ".\\61 ", "#x", "[title]", "[title='']", "[title~=pot]",
  "[title^=tea]", "[title^=tea i]", "[title*='a p']", "[HREF$='.pdf']", "[type=text]", "[lang|=en]",
  ":root", ":empty", ":any-link", ":disabled", ":enabled", ":first-child", ":last-child",
  ":only-child", ":first-of-type", ":last-of-type", ":only-of-type", ":nth-child(odd)",
  ":nth-last-child(-n + 2)", ":nth-of-type(2)", ":nth-last-of-type(3n-1)", ":hover", ":lang(en)",
];
const combinators = [" ", " ", " > ", "+", " ~ "];

// A part is one step. If it has brackets, `choices` are the selectors in them.
function part(depth, simple) {
  if (depth === 0 || below(3) > 0) return { text: oneOf(simple) };
  const opening = oneOf([
    ":is(", ":where(", ":not(", ":not(", ":nth-child(even of ", ":nth-last-child(1 of ",
    ":has(", ":has(> ", ":has(+ ", ":has(~ ",
  ]);
  const inner = opening.startsWith(":has") ? 0 : depth - 1;
  const choices = several(1, 2, () => selector(inner, simple));
  return { text: `${opening}${choices.map(choice => choice.text).join(", ")})`, opening, choices };
}

// `lead` is the combinator on a part's left.
function compound(lead, depth, simple) {
  const tag = oneOf(["", "", "*", "DIV", oneOf(tags)]);
  const rest = several(tag ? 0 : 1, tag ? 1 : 2, () => part(depth, simple));
  return (tag ? [{ text: tag }, ...rest] : rest).map((it, at) => ({ ...it, lead: at ? "" : lead }));
}

export function selector(depth, simple = simpleParts) {
  const parts = [
    ...compound("", depth, simple),
    ...several(0, depth, () => compound(oneOf(combinators), depth, simple)).flat(),
  ];
  return { text: parts.map(it => it.lead + it.text).join(""), parts };
}

// A selector that's thick with undecided parts. `others` is the rest of its list.
export function doubtfulSelector(depth) {
  const simple = [".a", ":not(#x)", ":first-child", ":hover", ":lang(en)", ":bogus", "[title=x s]"];
  const others = oneOf(["", "", "", ", :hover", ", :is(:bogus)", ", :not(:bogus)", ", [href=x s]"]);
  return { ...selector(depth, simple), others };
}

// Most of the selectors in a contest match the last element of this.
export const arena = "<div id=x class=a title></div><div id=x class=a title>".repeat(2);

// The selectors of a rule that competes for that element.
export function contestant(hasDoubts) {
  const doubts = hasDoubts ? ["&", ":hover", ":is(*, #x:bogus)", ":is(div, [title=x s])"] : [];
  const simple = [".a", "#x", "[title]", ":last-child", ":nth-of-type(2)", ...doubts];
  return several(1, 3, () => selector(below(2), simple).text);
}

export function markup(depth = 2) {
  return several(1, 2, () => {
    const tag = oneOf(tags);
    const inside = depth > 0 ? markup(depth - 1) : oneOf(["", "", " ", "text", "<!-- -->"]);
    const end = below(5) > 0 ? `</${tag}>` : "";
    return `<${tag} ${several(0, 2, () => oneOf(attributes)).join(" ")}>${inside}${end}`;
  }).join("");
}

const openings = [
  "<html lang=a>", "<html lang=b id=c>", "<head>", "<head id=h>", "</head>", "<title>a<p></title>",
  "<meta name=a>", "<link>", "<base>", "<basefont>", "<bgsound>", "<style></style>", "<style>a</style>",
  "<script>'<body id=s>'</script>", "<noframes><p></noframes>", "<noscript>", "<noscript>",
  "</noscript>", "<template>", "</template>", "<template><p></template>", " ", "<!-- -->", "</p>",
];
const contents = [
  "<body class=a>", "<body class=b id=c>", "</body>", "</html>", "</br>", "<img>", "<p>", " text",
  "<svg>", "</svg>", "<table>", "<select>", "<frameset rows=1>", "<frame>", "</frameset>",
];

// A jumble of the tags that decide what goes in <html>, <head> and <body>.
export function wholePage() {
  const pieces = several(1, 9, () => oneOf(below(4) > 0 ? openings : contents));
  return `${pieces.join("")}<link id=last>`;
}

// A byte order mark is text, after whatever a page may open with.
export const strayMarks = openings.map(opening => `<html>${opening}\ufeff<link>`);

const noscriptTags = [
  "<noscript>", "<noscript>", "<NOSCRIPT/id=n>", "</noscript>", "</noscript>", "</NoScript >",
  "<noscript><img></noscript>", "<noscript></noscript>", "<noscript title='</noscript>'>",
];
const noscriptNeighbors = [
  "<noembed>", "</noembed>", "<noframes>", "</noframes>", "<textarea>", "</textarea>", "<!--", "-->",
  "<p><b></p>", "<div><svg></div>", "<svg><desc>", "</desc>", "<noscripts>",
  "<meta name='<noscript>'>", "<i title='<noscript></noscript>'>", "<i <noscript>", "<i<noscript>",
];

// A jumble of <noscript> tags, and of all that changes where they go or whether they're tags at all.
export function noscriptPage() {
  const kinds = [noscriptTags, noscriptTags, noscriptNeighbors, noscriptNeighbors, openings, contents];
  return `<html>${several(2, 9, () => oneOf(oneOf(kinds))).join("")}<link id=last>`;
}

export const tableParts = "caption col colgroup tbody td tfoot th thead tr".split(" ").map(it => `<${it}>`);
const tableNeighbors = [
  "<table>", "<table>", "</table>", "</table>", "<div>", "<style></style>", "<select>", "<svg>", "<desc>",
  "</div>", "<template>", "</template>", "<!-- <tr> -->", "<i title='<td>'>", "<script>'<th>'</script>",
  "<noscript><col></noscript>", "<track>",
];

// The tags of a jumble with parts of tables, in and out of their places.
export function strayParts() {
  return ["<html>", ...several(2, 9, () => oneOf(below(3) > 0 ? tableNeighbors : tableParts))];
}

// The tags of the page's frame, in each place inside another tag where they're only text.
export const quotedTags = ["html", "head", "body", "meta", "link", "p"].flatMap(host =>
  ["<html lang=a", "<BODY/id=b"].flatMap(tag =>
    [`title="${tag}>"`, `title=${tag}`, tag].map(inside => `<${host} ${inside}><i>`)));

// All of today's HTML elements.
export const elementNames = `a abbr address area article aside audio b base bdi bdo blockquote body br
  button canvas caption cite code col colgroup data datalist dd del details dfn dialog div dl dt em
  embed fieldset figcaption figure footer form h1 h2 h3 h4 h5 h6 head header hgroup hr html i iframe
  img input ins kbd label legend li link main map mark math menu meta meter nav noscript object ol
  optgroup option output p picture pre progress q rp rt ruby s samp script search section select
  selectedcontent slot small source span strong style sub summary sup svg table tbody td template
  textarea tfoot th thead time title tr track u ul var video wbr`.split(/\s+/);

// Names on both sides of the rule for a custom element's.
export const hyphenatedNames = `x-input X-Input x- x-é x.y-z x-y:z x-@ x_y annotation-xml color-profile
  font-face font-face-format font-face-name font-face-src font-face-uri font-faces missing-glyph`.split(/\s+/);

const declared = (mode, id) => `<template shadowrootmode=${mode} id=${id}><p></template>`;

// Every element is offered two shadow roots.
export const shadowHosts = [...elementNames, ...hyphenatedNames]
  .map(name => `<html><${name}>${declared("open", 1)}${declared("open", 2)}`);

const shadowNeighbors = [
  "<div>", "<div>", "<x-y>", "<p>", "<body>", "</div>", "</p>", "</body>", "<b><div>", "</b>", "<a>", "<i>",
  "</i>", "<table>", "<td>", "<svg>", "<desc>", "text", "<noscript></noscript>",
  `<hr title="${declared("open", 0)}">`,
];

// A jumble of templates and their hosts, some of them misnested.
export function shadowPage() {
  const mode = () => oneOf(["open", "open", "CLOSED", "''", "'open '"]);
  const piece = (_, at) => (below(3) > 0 ? oneOf(shadowNeighbors) : declared(mode(), at));
  return `<html>${several(3, 10, piece).join("")}`;
}

const controlTags = "select select optgroup optgroup option option datalist fieldset legend button";

// Controls inside each other. A <div> stops one from closing the one before it.
export function nestedControls() {
  const tag = () => `<${oneOf(controlTags.split(" "))}${oneOf(["", "", " disabled"])}>`;
  return several(3, 6, () => tag() + oneOf(["", "<div>"])).join("");
}

const foreignTags = [
  "svg", "math", "g", "desc", "foreignObject", "mi", "mtext", "mglyph", "malignmark",
  "annotation-xml", "annotation-xml encoding=TEXT/html", "annotation-xml encoding=application/xhtml+xml",
];
const prefixed = `xlink:actuate xlink:arcrole xlink:href xlink:role xlink:show xlink:title xlink:type
  xlink:other xml:base xml:lang xml:space xmlns xmlns:xlink xmlns:other`.split(/\s+/);
const telltales = "<a href></a><a xlink:href></a><button></button>";

// Elements whose namespace changes what they match, inside every pair of tags that could set it.
export const namespaceCases = ["svg", "math"].flatMap(root => [
  [
    `<p ${prefixed.join(" ")}><${root} ${prefixed.join(" ")}>`,
    prefixed.map(name => `[${CSS.escape(name)}]`),
  ],
  ...foreignTags.flatMap(outer => foreignTags.map(inner =>
    [`<${root}><${outer}><${inner}>${telltales}`, [":is(:any-link, :enabled)"]])),
]);

// Corners that random cases are unlikely to reach, as markup and the selectors to try on it.
export const corners = [
  [
    "<svg viewBox=0><linearGradient/><a xlink:href=x /><foreignObject><p type=A></p></foreignObject></svg>",
    ["linearGradient", "[viewBox]", "foreignObject > P[TYPE=a]", ":any-link", "[href]"],
  ],
  [
    "<select><optgroup disabled><option></optgroup><option><option disabled></select>",
    [":disabled", ":enabled"],
  ],
  [
    "<fieldset disabled><select><option></select></fieldset><select disabled><optgroup><option>",
    [":disabled", ":enabled"],
  ],
  [
    "<html class=a><meta charset=utf-8><title>T</title><body id=b><template><p></template><p>",
    [".a > #b > *", "head > :last-child", ":empty", "p", "body:first-child", ":is()"],
  ],
  ...[
    "<head><title>a</title><noscript><img src=x></noscript></head><body><p>",
    "<body class=a><BODY/id=b><p title='<body lang=a>'>",
    "<table><td><body id=a></td><body id=b>",
    "<noscript><head><link>",
    "<svg><html id=a><title><p></title><html lang=a><script>'<body id=b>'</script>",
    "<template><svg></template><script>'<p>'</script><link>",
    "<frameset><template></frameset><noframes>a</noframes><html lang=a>",
  ].map(page => [page, [":empty"]]),
];

// Every undecided name that the page knows.
const pseudoNames = `hover active focus focus-visible focus-within link visited target checked
  indeterminate valid invalid user-valid user-invalid in-range out-of-range placeholder-shown autofill
  open popover-open modal fullscreen picture-in-picture playing paused defined default host optional
  read-only read-write required scope dir host-context lang state after before first-letter first-line
  backdrop cue details-content file-selector-button marker placeholder selection highlight part
  slotted`.split(/\s+/);
const endings = ["", "()", "(a)", "(a b)", "(a, b)", "('a')", "(1)", ":hover", ":root", "::after"];
export const spellings = [":", "::"].flatMap(colons =>
  pseudoNames.flatMap(name => endings.map(ending => colons + name + ending)));

const crumbs = [..." \t\\-+|*&.#:,>()[]='0nais", "/**/", "OF", "99999999999", "\\6e "];
const fussy = [
  ":nth-child(2n-1 of a)", ":nth-child(-n + 2)", ":nth-of-type(n-1)", "[*|a~='b' i]", "[a=b]", "*|a",
  ":lang(en)", "a::part(b)", ":has(> a, :not(b))", "#a.-b", "& > a", ":is(a, b)",
];

// A selector with a typo or two, which may or may not leave it valid.
export function mistyped() {
  let text = oneOf(fussy);
  several(1, 2, () => {
    const at = below(text.length);
    text = text.slice(0, at) + oneOf(crumbs) + text.slice(at + below(3));
  });
  return text;
}

// A field can't hold a line break, so those two characters are left out.
const characters = Array.from({ length: 128 }, (_, code) => String.fromCharCode(code));
const tokens = [
  ...characters.filter(character => !/[\n\rb-zB-Z1-9]/.test(character)),
  ..."<!-- --> -- || ~= |= ^= $= *= @a #a #1 1a 1% 1.5 1e1 u+1 url(a) a()".split(" "),
];
const slots = ["_ a", "a _", "a_b", "._a", "#_a", "[_a]", "[a_b]", "[a=_]", "[a='_']", "[a=b _]"];

// Every kind of CSS token in every kind of place. :not() makes most of the valid ones match.
export const strayTokens = slots.flatMap(slot =>
  tokens.map(token => `:not(${slot.replace("_", () => token)})`));

// Formulas with numbers on both sides of each limit that a browser might have.
export const largeFormulas = [15, 16, 24, 30, 31, 32, 53]
  .flatMap(bits => [-1n, 0n, 1n].map(near => 2n ** BigInt(bits) + near))
  .flatMap(size => [`-n+${size}`, `n-${size}`, `${size}n+1`, `-${size}n+1`])
  .flatMap(formula => [`:nth-last-of-type(${formula})`, `:not(:nth-child(${formula} of a))`]);

// Class names with each kind of token at their start, in their middle and at their end.
export const oddClasses = ["_a", "-_", "a_1", "a_b_c", "a_"].flatMap(slot =>
  tokens.filter(token => /^[!-~]/.test(token)).map(token => slot.replaceAll("_", () => token)));

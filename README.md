# Selector Taken Apart

A web page for finding out why a style rule doesn't apply. It breaks a CSS selector into steps, reads it in English, counts its specificity, and shows the step at which each element of some sample markup stops matching. It has no server, and sends nothing anywhere.

It's written in Stet, whose pages are experimental. It has only been tried in Chromium.

## Using it

1. Paste a selector, a list of them or a whole rule. Or pick one of the **Examples**.
2. If you like, paste some HTML under **Edit markup**.
3. Move through the steps from right to left: click a part, press ← and →, or **Play the steps**.
4. Click an element to see the test that it failed, and every relative that was tried. If the cause is one common slip, such as a stray `>` or a misspelled class, the page offers the repair.
5. If it matches and still has no effect, paste the other rule as the **Rival**.

Your work outlasts a reload, and goes when the tab is closed. **Copy link** puts all of it in a link.

    stet run --watch                   # serves the page, and needs Node 22.15 or later
    stet prove --thorough              # proves the claims
    stet test --thorough --scripts     # runs the tests, which need Chromium
    stet release                       # writes the site to site/dist

## The rules that it keeps

**Specificity is compared column by column.** It's proved that the first column to differ decides, that no number of classes or types outweighs an ID, and that points never carry into another column. Which points a selector earns is only tested, partly against the standard's own examples.

**A descendant step tries every ancestor.** It's proved that the step reaches all of an element's ancestors and nothing else, and rejects the element only if every one of them fails. The same holds for `~` and earlier siblings.

**An undecided part is never treated as matching.** A verdict is yes, no or undecided. It's proved that:

- after any number of steps, each yes and each no is right however the undecided parts turn out, including those inside `:not()`, `:is()`, `:where()`, `:has()` and `:nth-child(… of …)`;
- a selector with no undecided part leaves nothing undecided;
- the step that's blamed is the first whose verdict is no, and an element that fails the steps so far can't match the whole selector.

"Right" is defined in [meaning.stet](site/src/rules/meaning.stet). These proofs start from a parsed selector and a built tree, and cover the calls that return.

**Only tested:** parsing, including which parts count as undecided; building the tree; the single tests, such as whether an element has a class or is a third child, which the proofs take on trust; the list of relatives that were tried; the English; the repairs, though each is run through the matcher before it's offered; and all that's drawn. [One script](test/against_chromium.mjs) types about 600 selectors into the built page, and compares its verdicts with Chromium's own.

## What it decides

- **Decided:** tags, IDs, classes, attributes, the four combinators, the brackets above, the `nth`, `first`, `last` and `only` families, `:root`, `:empty`, `:any-link`, `:disabled` and `:enabled`.
- **Undecided, and named as such:** states such as `:hover` and `:checked`, pseudo-elements, namespaces, `&`, the attribute flag `s`, and every other pseudo-class. An element that fails some other step is still rejected.
- The sample is taken to be a whole page in standards mode, with scripting off. The browser's own parser reads it, so it gains `<html>`, `<body>` or `<tbody>` as a real page would. A scrap that starts with a row or a cell gets a table around it.
- Names in SVG and MathML have to be in their exact case, as the standard says. Chromium is more lenient.
- A malformed choice in `:is()` or `:where()` is reported as a mistake, where a browser would skip it.
- Of a pasted style sheet, only the first rule's selectors are read.

## The code

In site/src, rules/ has the parser, the matcher and the wording, with no vars or views. state/ has what the page remembers, and views/ draws it.

It uses Stet's look, tree_view, code_view, tabs, menus, toasts, shortcuts and icons. It leaves out:

- data_table, since a score is three figures, with no rows to sort or filter;
- panes, since the two panels grow with their contents, and stack on a phone;
- code_view's field for the selectors, which are one line each and shouldn't take over Tab and Enter;
- tooltips, since every explanation is written on the page.

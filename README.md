# Selector Taken Apart

This web page shows why a style rule doesn't apply. It breaks your CSS selector into steps, reads it in English, counts its specificity, and shows the step at which each element of some sample markup stops matching. If you also give it your style sheet, it shows which declaration wins each property of an element, and why the others lose, at any screen width.

It has no server, and sends nothing anywhere. It's written in Stet, whose pages are experimental, and has only been tried in Chromium.

## Try it

Run `stet run --watch` in this folder, and open the address that it prints. That needs Node 22.15 or later.

Say that a link should be red, and is blue. Put the rule in **Selector**:

    .menu > a { color: red }

Put this under **Edit markup**:

    <nav id="site" class="menu"><p><a href="/">Home</a></p></nav>

Put this in **Style sheet**:

    .menu > a { color: red }
    #site a { color: blue }

Now open **Elements**, and click `<a href="/">`. The inspector says that the link is "out at step 2", and why: "That step needs a parent that has the class “menu”. But `<p>` has no classes." **What wins** shows that `color: blue` wins, and says "Yours is at line 1. It sets nothing on this element."

For a common slip, such as a stray `>` or a misspelled class, the inspector offers a repair, which here is `.menu a`. Click **Use**, and the link matches. It's still blue, though, and now your rule "Loses on IDs, 1 to 0: 1-0-1 against 0-1-1."

Selector also takes a bare selector or a list, and **Examples** has some well-known mistakes. To move through the steps, click a part, press ← and →, or **Play the steps**. Give a **Screen width** to settle `@media`. To compare just two scores, paste the other rule as the **Rival**.

## What's proved, and what's only tested

A verdict is yes, no or undecided. The proofs start once the input has been read, so a mistake in reading can still give a wrong answer. They end before anything is drawn, and they don't rule out a crash or a hang.

**This is proved about matching:**

- A yes means that the selector styles the element and a no that it doesn't, however the undecided parts turn out, even those in brackets or in the list's other selectors. Before the last step, that holds of the steps so far.
- An element is rejected just when it fails with every doubt settled in its favor, and matches just when it passes with every doubt settled against it. A rule with no undecided part leaves nothing undecided.
- A descendant step reaches all of an element's ancestors and nothing else, and rejects it only if every one fails. The same holds for `~` and earlier siblings. The inspector's list has each relative that was tried once, with its verdict, and stops at the step that rejected the element.
- An element's children and previous sibling agree with each element's parent, and are in order. An `nth` test counts the right siblings, and a formula such as `3n-1` picks just its places. That there's only one root is checked at run time, as each element is added.
- The first step whose verdict is no is blamed, and an element that's out never comes back. The words beside it follow its verdict, and the final tally counts only the yeses as matches.
- A repair promises just the verdict that the repaired selector gets.
- Shortening a value keeps the characters in its first 120 bytes and its last 60.

**This is proved about scores:**

- The first column to differ decides, and is the one that's named. No number of classes or types outweighs an ID, and points never carry into another column. Of the selectors in a pair of brackets, as in `:is(a, #b)`, the most specific is the one that counts.
- Against the rival, a win, a loss or a tie is only announced if it holds for every score in both ranges. It's called undecided just when a score is open and the ranges overlap.
- A list's range allows for every selector in it that might style the element, and relies only on those that are sure to.

**This is proved about the winners:**

- A sheet's selector gets the same verdict as it would in Selector, once any `&` is written out. A rule that was read is only passed over if it can't style the element, and its score is in the range that it's given, if each selector's own range is right.
- The winner is certain, and beats each of the others however open scores and an open order of layers turn out.
- One certain declaration leads the contest, if there is any, and every other is given as a loser or as one that may win.
- A loser always loses to the leader, for the reason that's given. If an open score can change the reason, several are given, and the true one is among them. Where no score or layer is open, whatever loses to the leader is called a loser, for just one reason.
- A media query is only said to hold or to fail if that's so however its undecided parts turn out, and one with no such part is never undecided. With no width, no condition is settled.
- A declaration with a condition that fails is in no contest. Of those that were sorted under a property, just these are listed as not applying, and all the others compete.

**Everything else is only tested.** That includes:

- all the reading, and so which parts count as undecided or may be refused, and what gets a notice;
- the single tests, such as whether an element has a class, which the proofs take on trust;
- each part's points, each selector's range, and keeping a list's range narrow;
- finding longhands and the layers' places, sorting declarations into contests, and choosing each leader, though a wrong leader could only leave its property undecided;
- finding your rule, the repairs, and the cause of a doubt or a mistake;
- the rest of the English, what the page remembers, and all that's drawn, including which declaration is shown beside "Wins".

[Scripts](test) also compare the built page with Chromium, on thousands of generated selectors, samples and media queries, hundreds of sheets, rivals and values, and every shorthand. One wanders through a real tab's history, and another times the page.

## The rules that must always hold

All the rules hold apart from the [known bugs](#known-bugs). Of these, the proofs bear on the first six, and the rest are only tested.

1. **Specificity is compared column by column,** so no number of classes outweighs an ID.
2. **A descendant step tries every ancestor** before it rejects an element. `+`, `~` and the `nth` tests all see the same siblings.
3. **An undecided part is never treated as matching.** An element that fails another step is still rejected.
4. **Yours or the rival is only said to win if that's certain.**
5. **A declaration is only called the winner if it's certain to beat the others that were read.**
6. **What doesn't apply at the width never wins, and never makes another lose.**
7. **With no width, the answers are what they'd be without that field.** Every `@media` and every `<style>`'s `media` is then undecided, even `screen`.
8. **A declaration that a browser drops for a stray colon or `!` never wins, and never makes another lose.**
9. **No pasted rule is left out in silence.**
10. **Putting one of the sheet's own rules in Selector never changes which declaration wins,** whatever slip comes before it. That takes a rule that has no unclosed brace, bracket or quote of its own, and whose selector can be told from the slip.
11. **A reload keeps the work that's on the screen,** also after Back or Forward, unless the page has warned that it couldn't save.

## The other rules

### Selectors

- The page decides tags, IDs, classes, attributes, the four combinators, `:is()`, `:where()`, `:not()`, `:has()`, the `nth`, `first`, `last` and `only` families, `:root`, `:empty`, `:any-link`, `:disabled` and `:enabled`.
- These parts are undecided, and named as such: states such as `:hover` and `:checked`, pseudo-elements and whatever follows one, namespaces, `&` in Selector or Rival, the attribute flag `s`, a formula with a number beyond about a billion, and every other pseudo-class, including `:host`.
- Each doubt is settled by itself, so `:hover:not(:hover)` stays undecided. So does any place that's counted past an undecided sibling, even `:nth-child(9 of :hover)` on a second child.
- `:disabled` and `:enabled` are undecided on a custom element, since a script could make it a form control. The inspector says so, and the rule isn't at risk. A custom element's tag has a hyphen, so `<button is="x-button">` isn't one.
- A browser may refuse an unknown name, a name that some browsers lack, such as `:playing`, the flag `s`, a namespace's prefix, whatever follows a pseudo-element, and any undecided part with brackets, except for one name in `:lang()`, `:dir()`, `:state()`, `::part()` or `::highlight()`. In `:is()` or `:where()`, that drops just its own choice. Elsewhere it drops the rule, so the whole list is undecided at best, and every tab warns of it.
- These are reported as mistakes, though a browser may pass them: a malformed choice in `:is()` or `:where()`, a comment inside a part (`./**/a`), an escape in a formula or a flag, and a null character. So are a capital `OF` in `:nth-child()` and a formula that subtracts 2,147,483,647 or more, for which Chromium can drop the rule.
- If a mistake lies inside one of the sample's classes, written without some or all of its escapes, the advice is that whole name escaped, such as `.w-1\.5`. It's still a mistake, with no verdicts.
- In Selector and Rival, only the first rule is read, without the rules nested in it. If there's a later or a nested rule, a notice beside the field says which selectors were read. An at-rule counts, and so does a later selector with no block. Braces in a string, a comment or a value aren't a rule.
- A score is open if only its range is known, as with `&`, an unknown part with brackets, or a choice that `:is()` may skip. The Specificity panel compares single selectors, and says so if either side is a list. The inspector compares whole rules, where a list counts as the most specific of its selectors that match.
- Where the inspector or a reading quotes a value, white space other than a single space is named, as in “btn‹2 spaces›primary”, ‹tab›, ‹line break› or ‹no-break space›. A long value keeps both its ends, and the inspector says if such white space is in the part that's cut out.

### The sample

- The sample is a whole page in standards mode, as a browser with scripting on would build it before any script runs. Nothing in it is run or loaded. It may gain `<html>`, `<body>` or `<tbody>`. "Added by the browser" goes by a tag's name, so an added `<tbody>` isn't marked if another one was written.
- A scrap that starts with a row, a column or a cell gets a table around it. If a part of a table is still thrown away for want of one, a notice above the tree names its tag.
- All that's inside a `<noscript>` is text, in the head or the body.
- A `<template shadowrootmode>` that a browser turns into a shadow root is no part of the tree. Every other template stays, such as a host's second, or one in a `<ul>`.
- Names in SVG and MathML have to be in their exact case, as the standard says. So `clippath` is rejected, though Chromium matches it. Attributes such as `xlink:href` and `xmlns` are in a namespace there, so a plain name doesn't find them.

### Which declaration wins

- The rules in Style sheet take part, then those of the sample's `<style>` elements in order, and the picked element's `style` attribute. Rival doesn't, and nor does a selector that styles a pseudo-element.
- A real page can still differ. Animations, inherited styles and the browser's own aren't counted, and a rule that's listed as left out doesn't unsettle the winner. Names aren't checked, so `color` after a no-break space is a property of its own. Values are only checked for a stray colon or `!`, so a browser may throw the winner away.
- The first of these to differ decides a property's contest, and is the reason given: `!important`, the `style` attribute, the layer, specificity, and which comes later. A later layer beats an earlier one, and rules outside a layer beat both. Among important declarations that's reversed.
- A shorthand competes for each longhand that it sets. `all` sets everything but `direction`, `unicode-bidi` and custom properties. An old name, such as `word-wrap` or `-webkit-transform`, competes as the property that Chromium takes it for.
- In a sheet, `&` stands for `:is()` of the enclosing rule's selectors, or for the root if there's no such rule.
- A declaration is certain if its selector matches and its conditions hold. It's undecided if its selector is, or if it's under `@supports`, `@container` or a media query that the width doesn't settle. So is all that's in a sheet with a default `@namespace`, in a `<style>` whose `title` makes it an alternative, or nested in a rule that a browser may drop.
- If an undecided declaration could beat the best certain one, that one only applies "unless". One that would lose to it anyway is an ordinary loser. A list such as `a, #top a:hover` is sure to apply, but its score is open, so it may win or lose.
- The order of two layers is undecided if one is first mentioned under an undecided condition, or by a late `@import`. A mention doesn't count if one of its conditions fails.
- A logical property and a physical one that it could stand for are undecided against each other, since the writing mode may be inherited. So `margin-inline-start` leaves `margin-top` undecided as well as `margin-left`, even against `margin: 0`.
- Properties with the same contestants share a row. Yours come first, and the rest go by name. A declaration's line is its own, and a `<style>`'s lines count from its tag. After 30 rows, or 6 entries in a list, the rest are shown on request, but your own declarations aren't hidden from a row.

### Your rule

- "Yours" is a whole rule in Selector. If the sheets have the same rule, apart from comments, a last semicolon and white space that changes nothing, each copy is yours and keeps its place. Otherwise yours comes last, and the page says so. Some of a rule's declarations or selectors aren't enough.
- A nested rule is the same as yours if its text is. So `.title { … }` in Selector is found inside `.card { … }`, and then only styles a title in a card.
- A slip can swallow yours, as a stray `;` or `}`, a `//` line, a missing semicolon, an unclosed comment, quote or bracket, or a byte order mark in mid-sheet does. Unless there's a sound copy too, the page gives both their lines, and the winners are as with Selector empty. A rule in a closed comment isn't in the sheets, but a comment counts as unclosed up to any `/*` inside it.
- Where a slip ends is a guess. If what's just before your selector reads as the start of a longer one, as `.nav` or `h1,` does, that rule isn't yours. Plain words on the slip's line, or on a line of their own, are taken as part of the slip.

### Notices beside the winners

- Nothing is loaded. "Left out of the contest" gives the place of each `@import` and linked sheet, a rule with a mistake in its selector, any other at-rule that holds style rules, a declaration that can't be read, a rule that a custom property takes into its value, an unmatched bracket, quote or comment, and a `<style>` that isn't CSS or is inside a `<template>` or a `<noscript>`. The rest is still read.
- So that no paste can hang the page, it also leaves out and lists a block that's nested over 64 deep, and a selector that grows by over 100 KB or to over 32 levels of brackets when `&` is written out.
- A colon in a value gets a notice, and so does a `!` that doesn't begin a last `!important`, unless it's in a string, a comment, brackets or an escape. The notice gives the line where the declaration starts, and the likely slip. The declaration only competes if a browser keeps it, as it keeps a colon in a custom property, or beside `var()`, `env()`, `attr()`, `if()` or a custom function. It's then listed as "Still read, but likely a slip". That goes for yours and for `style` attributes too.
- Each `{` that's still open where a sheet ends is in that list too, with its line. What follows it is read as nested in it. If yours is inside one, the page says so beside yours, and names the innermost.

### The screen's width

- Screen width takes a whole number of CSS pixels from 1 to 100,000, in digits only. Anything else counts as empty, and the page says so. It settles `@media` and a `<style>`'s `media`, and nothing about `@container`, `@supports` or an `@import`.
- `screen` and `all` hold, and `print` and every other medium fail. `min-width`, `max-width` and `width`, with its ranges, are compared exactly, so `(max-width: 767.99px)` fails at 768, though Chromium rounds in its favor. An `em` or a `rem` is 16 pixels. `and`, `or`, `not`, `only` and commas are read as in a browser.
- The rest of a query stays undecided: every other feature, such as `hover` or `height`, every other unit, `calc()`, unmatched brackets or quotes, and what's in over 16 levels of brackets. The width still settles a query if they can't matter, so `(min-width: 768px) and (hover)` fails at 767.
- A query that a browser can't read fails, such as `screen and`, or one that mixes `and` with `or`. The others in its list still count. A malformed test of the width, such as `(min-width: 768)` with no unit, doesn't hold, and nor does its `not`.
- A declaration with a condition that fails is never a doubt. If its selector could style the element, it's listed under its property after the losers, with each condition that fails. That goes for yours too, and for a property that nothing else sets.

### Your work

- Until it's closed, a tab saves the last work that it showed. Back only shows earlier work while the browser still has that page in memory.
- **Copy link** puts all the work in a link, which has no limit but the browser's. Chromium won't open one of over 2 MB. Old links and the examples have no width.
- Whenever an example, a link or **Undo** replaces your work, an **Undo** stays until you dismiss it or reload.

### Speed

With 2,500 rules in 250 KB, on 1,000 elements and the author's machine, pasting takes about a second, a key in the sheet about a third of one, and a key in Selector 20 to 60 ms. Picking takes 50 to 110 ms, or up to 200 ms if every rule reaches the element, or hundreds of them search its 1,000 siblings. Changing the width takes about 30 ms, or about 100 ms if each rule has its own query.

## Known bugs

These can name the wrong winner:

- An `@import` that a browser ignores still orders the layers, as in `@import "x"; @layer a; @import "y" layer(b);` or `@import bad layer(b);`.
- In a `style` attribute, a declaration after braces or `<!--` competes, as in `{{ extra }} color: red`.
- Yours isn't found if just one copy has spaces inside `url( a.png )`.
- A nested rule that starts with a combinator, such as `> a { top: 0 }`, isn't found as yours. Following the advice to write its parent's selector first makes it come last.
- After `<link rel="alternate stylesheet" title="Dark" href="d.css">`, a `<style title="Dark">` is taken as the default, even if a `<style title="Light">` comes before it. And a `<style title=" ">` after a `<style title="a">` isn't taken as an alternative.
- A rule is left out with no notice if it's run into `@page` or `@property`, as in `@page a {…}`, or if its only `&` is in an unknown part, as in `.z { :is(:matches(&), a) {…} }`.
- The rule after `@ @charset 'a';` competes, and `@media (min-width: 1px) or url(a)` can hold.
- An `-epub-` name isn't taken for the property that it stands for, so both win in `text-transform: uppercase; -epub-text-transform: none`.

These leave the winners alone:

- No slip is named for a rule that's nested in one that starts with a byte order mark in mid-sheet. Try `a{top:0}` in Selector, with the sheet `b{} ‹U+FEFF›nav{a{top:0}}`.
- Changing the width takes seconds if thousands of different queries each name layers, as with `@media (min-width:Npx){@layer a,b,c;}` for each N up to 6,000.
- If yours isn't in the sheets and a browser may drop it, as with `a, a::-moz-selection { top: 0 }`, its doubt can read "Depends on .".
- A selector with just its opening brace, such as `.col {`, is said to be missing from the sheets.

## The code

    stet prove --thorough              # proves the claims
    stet test --thorough --scripts     # runs the tests, which need Chromium
    stet release                       # writes the site to site/dist

In site/src, state/ has what the page remembers, views/ draws it, and [rules/](site/src/rules) has the pure logic.

- A selector goes through parser.stet, matching.stet and walk.stet. tracing.stet finds the parts behind a doubt.
- A sheet goes through syntax.stet, sheet.stet, holds.stet, cascade.stet and rulings.stet. sheet.stet gathers the rules, helped by at_rules.stet, namings.stet and notices.stet. The width comes in at cascade.stet, by way of screen.stet, so changing it neither reads nor matches the sheets again.
- yours.stet looks for your rule in what written.stet keeps of the sheets. If it's swallowed, letters.stet finds it, leads.stet guesses where the slip ends, and swallowed.stet names the slip.
- site/src/markup.stet reads the sample with the browser's parser. That only hands over the body's contents, with scripting off and no shadow roots, so frame.stet and stand_ins.stet make up the difference.
- The proofs are against meaning.stet, bounds.stet, precedence.stet and media_meaning.stet. Keep those, and test/support/oracle.js, apart from the code that they check.

A file's tests are beside it, and What wins has one file for each subject. Shared helpers are in visits.tests, winners_steps.tests, samples.tests and outcomes.tests. The scripts' suites are in test/support/suites.

The page uses Stet's look, tree_view, code_view, tabs, menus, toasts, shortcuts and icons. It leaves out:

- data_table, since a score is three figures, with no rows to sort or filter, and the winners are a list of lists in a fixed order;
- panes, since the panels grow with their contents, and stack on a phone;
- code_view's field for the selectors, which are one line each and shouldn't take over Tab and Enter;
- tooltips, since every explanation is written on the page;
- css_syntax's `evaluate_media`, since it doesn't read `or`.

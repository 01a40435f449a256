# Selector Taken Apart

A web page for finding out why a style rule doesn't apply. It breaks a CSS selector into steps, reads it in English, counts its specificity, and shows the step at which each element of some sample markup stops matching. Given a whole style sheet, it shows which declaration wins each property of an element, and why the others lose, at any screen width. It has no server, and sends nothing anywhere.

It's written in Stet, whose pages are experimental. It has only been tried in Chromium.

## Using it

1. Paste a selector, a list of them or a whole rule. Or pick one of the **Examples**.
2. If you like, paste some HTML under **Edit markup**.
3. Move through the steps from right to left: click a part, press ← and →, or **Play the steps**.
4. Click an element to see the test that it failed, and every relative that was tried. If the cause is one common slip, such as a stray `>` or a misspelled class, the page offers the repair.
5. If it matches and still has no effect, paste your whole **Style sheet**. **What wins** shows what beats you on the picked element, and why. Give a **Screen width** to settle `@media`. To compare just two scores, paste the other rule as the **Rival**.

Your work outlasts a reload, and goes when the tab is closed. **Copy link** puts all of it in a link, which has no limit but the browser's. Chromium won't open one of over 2 MB. Whenever it's replaced by an example, a link or **Undo**, an **Undo** stays until you dismiss it or reload.

    stet run --watch                   # serves the page, and needs Node 22.15 or later
    stet prove --thorough              # proves the claims
    stet test --thorough --scripts     # runs the tests, which need Chromium
    stet release                       # writes the site to site/dist

## The rules that it keeps

These rules, and those in the sections after them, hold apart from the [known bugs](#known-bugs).

**Specificity is compared column by column.** It's proved that the first column to differ decides and is the one that's named, that no number of classes or types outweighs an ID, and that points never carry into another column. Of the selectors in a pair of brackets, as in `:is(a, #b)`, the most specific is the one that counts. Which points each part earns, and collecting them, are only tested.

**Yours or the rival is only said to win if that's certain.** A score can be open, which means that only its range is known. That happens with `&`, an unknown part with brackets, or a choice that `:is()` may skip. It's proved that:

- a win, a loss or a tie is only announced if it holds for every score in both ranges;
- the winner is called undecided just when a score is open and the ranges overlap;
- a list's range allows for every selector in it that might style the element, and relies only on those that are sure to.

Working out one selector's range is only tested, and so is keeping a list's range no wider than it has to be. The Specificity panel compares single selectors, and says so if either side is a list. The inspector compares whole rules, where a list counts as the most specific of its selectors that match.

**A descendant step tries every ancestor.** It's proved that the step reaches all of an element's ancestors and nothing else, and rejects the element only if every one of them fails. The same holds for `~` and earlier siblings. The inspector lists each relative that was tried once, with its verdict, and stops at the step that rejected the element.

**`+`, `~` and the `nth` tests see the same siblings.** It's proved that an element's children and previous sibling agree with each element's parent, and are in order. It's also proved that an `nth` test counts the right siblings, and that a formula such as `3n-1` picks just its places. That there's only one root is checked at run time, as each element is added.

**An undecided part is never treated as matching.** A verdict is yes, no or undecided. An undecided part may turn out true or false of each element. Unless browsers are known to accept it, it may also be refused, which drops the whole rule, or just its own choice in `:is()` or `:where()`. It's proved that:

- after the last step, a yes means that the selector styles the element and a no that it doesn't, however the undecided parts turn out. That includes those in brackets, and in the list's other selectors. Before the last step, the same holds of the steps so far;
- an element is rejected just when it fails with every doubt settled in its favor, and matches just when it passes with every doubt settled against it. So one that fails some other step is still rejected. Each doubt is settled by itself, so `:hover:not(:hover)` stays undecided. So does any place that's counted past an undecided sibling, even `:nth-child(9 of :hover)` on a second child;
- a rule with no undecided part leaves nothing undecided. `:disabled` and `:enabled` only count as such parts on a custom element, and never as ones that may be refused;
- the step that's blamed is the first whose verdict is no, and an element that's out never comes back;
- the words beside an element follow its verdict: "matches" for a yes after the last step, "undecided", or "out at step N" for the step that's blamed. The final tally counts only the yeses as matches;
- a repair promises just the verdict that the repaired selector gets.

**A declaration is only called the winner if it's certain to beat the others that were read.** A real page can still differ. Values are only checked for a stray colon or `!`, so a browser may throw the winner away, an animation may override it, and a rule that's listed as left out may beat it. Such a rule doesn't unsettle the winner.

The declarations that set one property make a contest. A declaration is certain if its selector is sure to match and its conditions, such as `@media`, are known to hold. It's proved that:

- a sheet's selector gets the same verdict as it would in Selector, once any `&` is written out. A rule that was read is only passed over if it can't style the element, and its score is in the range that it's given, if each selector's own range is right;
- the winner is certain, and beats each of the others however open scores and an open order of layers turn out;
- one certain declaration leads the contest, if there is any, and every other is given as a loser or as one that may win;
- a loser always loses to the leader, for the reason that's given. If an open score can change the reason, several are given, and the true one is among them;
- where no score or layer is open, whatever loses to the leader is called a loser, for just one reason.

Sorting declarations into contests, choosing the leader, and putting a reason into words are only tested. A wrong leader would leave the property undecided, and couldn't be called the winner.

**What doesn't apply at the width never wins, and never makes another lose.** It's proved that:

- a media query, as it was read, is only said to hold or to fail if that's so however its undecided parts turn out. One with no such part is never undecided. Widths are compared exactly, so Chromium can disagree about a breakpoint such as `767.99px`;
- with no width, no condition is settled;
- a declaration with a condition that fails is in no contest. Of those that were sorted under a property, just these are listed as not applying, and all the others compete.

Reading the field and the queries is only tested. So are these rules:

- the width settles only `@media` and a `<style>`'s `media`;
- a `@layer` under a condition that fails doesn't change the layers' order;
- **with no width, the answers are what they'd be without the field.**

**No pasted rule is left out in silence,** except for two rare typos among the known bugs. That's only tested.

**Putting one of the sheet's own rules in Selector never changes which declaration wins, whatever slip comes before it.** That's only tested, on generated sheets. It takes a rule that has no unclosed brace, bracket or quote of its own, and whose selector can be told from the slip.

**A declaration that a browser drops for a stray colon or `!` never wins, and never makes another lose.** That's only tested, against Chromium.

**A reload keeps the work that's on the screen,** also after Back or Forward, unless the page has warned that it couldn't save. That's only tested.

**A long value keeps both its ends.** It's proved that shortening a value keeps the characters in its first 120 bytes and its last 60. That the inspector shows them is only tested.

**Where the proofs stop.** They start once a selector, a rule, a query or the markup has been read, so a mistake in reading can still give a wrong answer. They end at the verdicts and the contests' outcomes, before those are drawn. They don't rule out a crash or a hang. [meaning.stet](site/src/rules/meaning.stet) and [bounds.stet](site/src/rules/bounds.stet) define what the matcher is proved against, [precedence.stet](site/src/rules/precedence.stet) does so for the contests, and [media_meaning.stet](site/src/rules/media_meaning.stet) for media queries.

**Only tested:**

- parsing, including which parts count as undecided, and which of those browsers are known to accept;
- turning markup into the tree;
- reading the sheets, with their slips, their nesting, their conditions and the places that each layer may have;
- which longhands a property sets or could stand for, finding your rule in the sheets, and naming what a declaration depends on or fails;
- noticing the rules and the parts of tables that are left out, and tracing a mistake to a class;
- the single tests, such as whether an element has a class, is disabled or is a custom element, which the proofs take on trust;
- the rest of the English, including the advice on repairs, rivals and the list's other selectors;
- finding the repairs, what the page remembers, and all that's drawn, including which declaration is shown beside "Wins" or "Loses".

[Six scripts](test) check the built page against Chromium. They compare the verdicts and blamed steps of about 1,200 selectors, the trees of about 2,000 samples with those of a live page, and the winners of over 200 contests. They also check that no wrong verdict is shown for over 1,000 lists that Chromium drops, or for as many selectors with a stray token or a huge number. For 300 generated sheets, they compare the winners with Chromium's in each way that the doubts can turn out, and they check the longhands of every shorthand that it knows. In a frame of the given width, they compare 150 more sheets, and 3,000 lists of media queries at three widths each. They compare 600 values with stray or harmless colons and `!`s with what Chromium keeps.

One more wanders through a real tab's history, and reloads. The last times a sheet of about 250 KB and 2,500 rules, on 1,000 elements. On the machine that it was written on, pasting takes about a second, and a key in Selector 20 to 60 ms. Picking takes 50 to 110 ms, or up to 200 ms if every rule reaches the element, or hundreds of them search its 1,000 siblings. A key in a sheet of that size takes about a third of a second. Changing the width takes about 30 ms, or about 100 ms if each rule has its own query, but seconds if thousands of queries each name layers.

## What it decides

- **Decided:** tags, IDs, classes, attributes, the four combinators, the brackets above, the `nth`, `first`, `last` and `only` families, `:root`, `:empty`, `:any-link`, `:disabled` and `:enabled`.
- **Undecided, and named as such:** states such as `:hover` and `:checked`, pseudo-elements and whatever follows one, namespaces, `&` in Selector or Rival, the attribute flag `s`, a formula with a number beyond about a billion, and every other pseudo-class, including `:host`. An element that fails some other step is still rejected.
- **Undecided on a custom element:** `:disabled` and `:enabled`, since a script could make it a form control. The inspector says so, and they never put the rule at risk of being dropped. A custom element is one with a hyphen in its tag's name. So both stay decided on `<button is="x-button">`, as on any button, since no script can change whether that's a control.
- **May be refused:** unknown names, names that some browsers lack, such as `:playing`, the flag `s`, a namespace's prefix, whatever follows a pseudo-element, and any undecided part with brackets, except for one name in `:lang()`, `:dir()`, `:state()`, `::part()` or `::highlight()`. Outside `:is()` and `:where()`, such a part leaves its whole list undecided at best, and every tab warns of it.
- Where the inspector or a reading quotes a value, white space other than a single space is named, as in “btn‹2 spaces›primary”, ‹tab›, ‹line break› or ‹no-break space›. The inspector also says if there's some in the part of a long value that's cut out.
- The sample is taken to be a whole page in standards mode, and the tree is the one that a browser with scripting on would build, before any script runs. Nothing in it is run or loaded. The browser's own parser reads it, so it gains `<html>`, `<body>` or `<tbody>` as a real page would. The one exception is that a scrap that starts with a row, a column or a cell gets a table around it. That parser only hands over the body's contents, so [frame.stet](site/src/rules/frame.stet) rebuilds the rest.
- All that's inside a `<noscript>` is text, in the head or the body.
- A `<template shadowrootmode>` that a browser turns into a shadow root is no part of the tree. Every other template stays, such as a host's second, or one in a `<ul>`.
- If a row, a cell or another part of a table is thrown away for want of a `<table>`, a notice above the tree names its tag.
- Names in SVG and MathML have to be in their exact case, as the standard says. So `clippath` is rejected, though Chromium matches it. Attributes such as `xlink:href` and `xmlns` are in a namespace there, so a plain name doesn't find them.
- "Added by the browser" goes by a tag's name, so an added `<tbody>` isn't marked if another one was written.
- A malformed choice in `:is()` or `:where()` is reported as a mistake, where a browser would skip it.
- So are a capital `OF` in `:nth-child()`, and a formula that subtracts 2,147,483,647 or more, since Chromium can drop the rule for those.
- So are a few odd spellings that browsers accept, such as a comment inside a part (`./**/a`), an escape in a formula or a flag, and a null character.
- If a mistake lies inside one of the sample's classes, written without some or all of its escapes, the advice is that whole name escaped, such as `.w-1\.5`. It's still a mistake, with no verdicts.
- In Selector and Rival, only the first rule is read, without the rules nested in it. If either also holds a later or a nested rule, a notice beside that field says so, and says which selectors were read. An at-rule counts, and so does a later selector with no block. Braces in a string, a comment or a property's value aren't a rule.
- Undo doesn't outlast a reload. Only the work that's in the fields does.
- A tab saves one piece of work, which is the last that it showed. Back only shows an earlier one while the browser still has that page in memory.

## Which declaration wins

- **What takes part:** the rules in **Style sheet**, then those of the sample's `<style>` elements in order, and the picked element's `style` attribute. Rival doesn't, and nor does a selector that styles a pseudo-element. Names aren't checked, nor are values beyond their colons and `!`s, and animations, inherited styles and the browser's own aren't counted. So `color` after a no-break space is a property of its own.
- **A colon in a value gets a notice, and so does a `!` that doesn't begin a last `!important`,** unless it's in a string, a comment, brackets or an escape. The notice gives the line where the declaration starts, and the likely slip. The declaration only competes if a browser keeps it, as it keeps a colon in a custom property, or beside `var()`, `env()`, `attr()`, `if()` or a custom function. That goes for yours and for `style` attributes too.
- **Yours** is a whole rule in Selector. If the sheets have the same rule, apart from comments, a last semicolon and white space that changes nothing outside `url()`, that one is yours and keeps its place. Otherwise yours comes last, and the page says so. Part of a rule isn't yours, such as some of its declarations, or one selector from its list.
- **A nested rule is the same as yours if its text is,** unless it starts with a combinator. That text is what an author who copies one out of his sheet has. So `.title { … }` in Selector is found inside `.card { … }`, and then only styles a title in a card. If the sheet has several copies, each is yours.
- **A slip can swallow yours,** as a stray `;` or `}`, a `//` line, a missing semicolon, an unclosed comment, quote or bracket, or a byte order mark in mid-sheet does. Unless there's a sound copy too, the page gives the line of yours and that of the slip, and the winners are as with Selector empty. A rule in a closed comment isn't in the sheets, but a comment counts as unclosed up to any `/*` inside it.
- **Where a slip ends is a guess.** If what's just before your selector reads as the start of a longer one, as `.nav` or `h1,` does, that rule isn't yours. Plain words on the slip's line, or on a line of their own, are taken as part of the slip.
- **The first of these to differ decides,** and is the reason given: `!important`, the `style` attribute, the layer, specificity, and which comes later. A later layer beats an earlier one, and rules outside a layer beat both. Among important declarations that's reversed.
- **A shorthand competes for each longhand that it sets.** `all` sets everything but `direction`, `unicode-bidi` and custom properties. An old name, such as `word-wrap` or `-webkit-transform`, competes as the property that Chromium takes it for, though an `-epub-` name doesn't.
- **In a sheet, `&` is decided.** It stands for `:is()` of the enclosing rule's selectors, or for the root if there's no such rule.
- **A declaration is undecided** if its rule is, or if it's under `@supports` or `@container`, or under an `@media` or a `<style>`'s `media` that the screen's width doesn't settle. So is a logical property against a physical one that it could stand for, and the other way round. If one could beat the best certain declaration, that one only applies "unless". One that would lose to it anyway is an ordinary loser.
- **A logical property isn't taken to be in horizontal text,** since the writing mode may be inherited. So `margin-inline-start` leaves `margin-top` undecided, as well as `margin-left`. It's undecided even against a shorthand that sets all four sides, such as `margin: 0`.
- **These are undecided too,** since otherwise a wrong winner could be named: the order of two layers, if one is first mentioned under an undecided condition or by a late `@import`; every rule in a sheet that has a default `@namespace`; a `<style>` whose `title` makes it an alternative; and a rule that's nested in one that a browser may drop. A list such as `a, #top a:hover` is sure to apply, but its score is open, so it may win or lose.
- **Nothing is loaded.** A notice beside the winners lists each `@import` and linked sheet, each rule with a mistake in its selector, and any other at-rule that holds style rules, with where it is. The rest is still read.
- **The notice also lists** a declaration that can't be read, a rule that a custom property takes into its value, an unmatched bracket, quote or comment, and a `<style>` that isn't CSS or is inside a `<template>` or a `<noscript>`. So that no paste can hang the page, it also leaves out and lists a block that's nested over 64 deep, and a selector that grows by over 100 KB or to over 32 levels of brackets when `&` is written out.
- **Each `{` that's still open where a sheet ends gets a notice,** with its line. What follows it is still read, as nested in it, so no winner changes. If yours is inside one, the page says so beside yours, and names the innermost.
- **Properties** with the same contestants share a row. Yours come first, and the rest go by name. A declaration's line is its own, and a `<style>`'s lines count from its tag. After 30 rows, or 6 entries in a list, the rest are shown on request, but your own declarations aren't hidden from a row.

## At a given screen width

- **Screen width** takes a whole number of CSS pixels from 1 to 100,000, in digits only. Anything else counts as empty, and the page says so. With no width, every `@media` and every `<style>`'s `media` is undecided, even `screen`. Old links and the examples have no width.
- **With a width, the sample is on a screen that wide.** `screen` and `all` hold, and `print` and every other medium fail. `min-width`, `max-width` and `width`, with its ranges, are compared with the width exactly, so `(max-width: 767.99px)` fails at 768, though Chromium rounds in its favor. An `em` or a `rem` is 16 pixels. `and`, `or`, `not`, `only` and commas are read as in a browser.
- **The rest of a query stays undecided:** every other feature, such as `hover` or `height`, every other unit, `calc()`, unmatched brackets or quotes, and what's in over 16 levels of brackets. The width still settles a query if they can't matter, so `(min-width: 768px) and (hover)` fails at 767. It settles nothing about `@container`, `@supports` or an `@import`.
- **A query that a browser can't read fails,** such as `screen and`, or one that mixes `and` with `or`. The others in its list still count. A malformed test of the width, such as `(min-width: 768)` with no unit, doesn't hold, and nor does its `not`.
- **A declaration whose conditions all hold competes like any other.** One with a condition that fails never wins, never makes another lose, and is never a doubt. If its selector could style the element, it's listed under its property after the losers, with each condition that fails. That goes for yours too, and for a property that nothing else sets.
- **The order of the layers follows the width.** A layer's mention counts if its conditions hold, and doesn't if one fails.

## Known bugs

[REVIEWS.md](REVIEWS.md) has an input for each. These can name the wrong winner:

- an `@import` that a browser ignores still orders the layers, if it has no address, or follows a `@layer` statement that follows another `@import`;
- in a `style` attribute, a declaration after braces or `<!--` competes, as in `{{ extra }} color: red`;
- yours isn't found if just one copy has spaces inside `url()`;
- a nested rule that starts with a combinator, such as `> .col`, isn't found as yours, and following the advice to write its parent's selector first makes it come last;
- a link to an alternate sheet can make the wrong titled `<style>` the default, and a `<style title=" ">` isn't taken as an alternative;
- a rule is left out with no notice if it's run into `@page` or `@property`, or if it's nested and has its only `&` in an unknown part, as in `:is(:matches(&), .col)`;
- the rule after `@ @charset 'a';` competes, `@media (min-width: 1px) or url(a)` can hold, and an `-epub-` name isn't taken for the property that it stands for.

These leave the winners alone:

- changing the width takes seconds if thousands of different queries each name layers;
- if yours isn't in the sheets and a browser may drop it, its doubt can read "Depends on .";
- a selector with just its opening brace, such as `.col {`, is said to be missing from the sheets.

## The code

In site/src, rules/ has the parser, the matcher, the cascade and the wording, with no vars or views. A sheet goes through syntax.stet, sheet.stet, holds.stet, cascade.stet and rulings.stet, in that order. yours.stet finds your rule among those, or else by its letters, with sightings.stet and swallowed.stet. The width comes in at cascade.stet, by way of screen.stet, so changing it neither reads nor matches the sheets again. state/ has what the page remembers, and views/ draws it. markup.stet reads the sample. The parser that it borrows has scripting off and attaches no shadow roots, so it swaps some tags for [stand-ins](site/src/rules/stand_ins.stet) to learn what a live page would do.

It uses Stet's look, tree_view, code_view, tabs, menus, toasts, shortcuts and icons. It leaves out:

- data_table, since a score is three figures, with no rows to sort or filter, and the winners are a list of lists in a fixed order;
- panes, since the panels grow with their contents, and stack on a phone;
- code_view's field for the selectors, which are one line each and shouldn't take over Tab and Enter;
- tooltips, since every explanation is written on the page;
- css_syntax's `evaluate_media`, since it doesn't read `or`.

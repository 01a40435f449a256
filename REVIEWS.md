# Reviews

## 2027-01-08, at ed5c79d

I ran the released page in Chromium 156, and compared it with Chromium's own cascade:

- about 12,000 generated sheets, with nesting, layers, breakpoints and stray tokens. Of those with no doubt, one disagreed, and it's under bug 7;
- about 50 odd media queries, and as many hand-written sheets and samples;
- the edges of Screen width, a real paste of a rule of several lines, a closed branch of the tree, and a phone's screen;
- reloads, links, twelve Undos in a row and full storage, which the page warns of;
- sheets of 250 KB in many shapes, and samples of up to 20,000 elements.

I saw no panic, no wrong verdict on a selector, and no wrong answer to a well-formed test of the width, apart from question 3.

### Bugs, worst first

Unless it's given, the markup is `<div class="col">Tea</div>`. The last element is picked, and Selector and Screen width are empty.

**1. A missing `}` swallows the later rules without a word.**

    .col { color: blue }
    .nav { margin: 0;
    .col { color: red }

- Right: blue wins, with a notice of the unclosed brace on line 2. README says that the notice lists "an unmatched bracket, quote or comment". This is a common reason for a rule not to apply.
- Seen: blue wins, with no notice and no sign of red. With `.col { color: red }` in Selector, the inspector says "matches" and What wins says "Yours is at line 3. It sets nothing on this element", with no reason. One `}` too many does get a notice.

**2. An `@import` that a browser ignores still orders the layers, so the wrong winner is named.**

    @import "reset.css" layer(reset);
    @layer base;
    @import "lib.css" layer(lib);
    @layer app { .col { color: red } }
    @layer lib { .col { color: blue } }

- Right: blue, as in Chromium, or undecided, as README has it for a late `@import`. A `@layer` statement after one `@import` makes any further one invalid.
- Seen: red "Wins", and blue "Loses on its layer". The same happens with `@import bad layer(lib);`, which has no address, in place of the first three lines.

**3. A declaration after braces in a `style` attribute is called the winner, though a browser drops it.** The sheet is `.col { color: blue }`, and the markup is from a template: `<div class="col" style="{% if sale %}color: red;{% endif %}">`, or the same with `style="{{ extra }} color: red"`.

- Right: blue, as in Chromium, which skips to the next semicolon.
- Seen: red "Wins", and blue "Loses to the style attribute". The notice only speaks of a nested rule, and its excerpt is empty.

**4. Yours isn't found if the sheet has spaces inside `url()`, and then it wrongly wins.** Selector is `.col{background:url(a.png);color:red}`, and the sheet is:

    .col{background:url( a.png );color:red}
    .col{color:blue}

- Right: yours is at line 1, and loses to blue. README ignores "white space that changes nothing".
- Seen: "Yours isn't in the style sheets, so it's taken to come last", and red "Wins".

**5. A link to an alternate sheet makes the wrong `<style>` the default.** The markup is:

    <link rel="alternate stylesheet" title="Dark" href="dark.css">
    <style title="Light">p{color:blue}</style>
    <style title="Dark">p{color:red}</style><p>

- Right: blue, as in Chromium, or undecided, as README has it for a `<style>` that's an alternative.
- Seen: red "Wins", and blue "Loses to the later declaration".

**6. Changing the width can take seconds.** The sheet is `@media (min-width:Npx){@layer a,b,c;}` on a line of its own for each N from 1 to 6,000, and then `.col{top:0}`, which makes 245 KB. Type 768, and then empty the field. Few real sheets have so many breakpoints.

- Right: half a second at most, which the ticket asks of a 250 KB sheet.
- Seen: 5 to 6 seconds each time, and 6.5 to paste it. With 4,600 lines of `@media (min-width:Npx){@layer a{.col{top:Npx}}}`, it's 0.7 seconds. With only four breakpoints, it's under 0.1.

**7. Three rare typos are misread.**

- `@page .col { color: red }` and `@property --a .col { color: red }` swallow the rule with no notice. README says that no pasted rule is left out in silence.
- In `@ @charset 'a'; .col { color: red }`, red "Wins". Chromium drops the rule.
- `@media (min-width:1px) or url(a)` holds at 600. It fails in Chromium.

### For the owner to decide

README names the first five of these gaps, and each could mislead a user.

1. **Should a plainly broken value be called the winner?** After `.col { color: blue }`, the rule `.col { color: red background: tan; }` lacks a semicolon. The page says that `color: red background: tan` "Wins", and Chromium shows blue. So it goes with `red !importnat` and `red\9`. The only warning is the standing "Values aren't checked".
2. **Should a property still have a winner when a rule that was left out could beat it?** Against `div { color: blue }`, Chromium applies `:is(.col, .col::before) { color: red }`. It also lets `@scope (body) { .col { color: red } }` beat `.col { color: blue }`. The page lists each as left out, and says that blue "Wins".
3. **Should widths be rounded as in Chromium?** At 768, it applies both `(max-width: 767.99px)` and `(min-width: 768.01px)`. The page says that they fail, and names another winner with no warning. `767.98px` is fine.
4. **Should part of a rule count as yours?** Take the sheet `.col { color: red; margin: 0 } .col { color: blue }`, with just `.col { color: red }` in Selector. The page says that yours is taken to come last, and that it "Wins". On the real page it loses.
5. **Should `:host` be decided?** `:root, :host { … }` and `html, :host { … }`, which Tailwind's sheets have, leave each of their properties undecided on every element, though the sample has no shadow trees.
6. **Should Copy link refuse work that's too large?** With a sheet of 1.7 MB, or a picture of 1.6 MB in the markup, it says "Copied a link", and Chromium won't open the link, which is over 2 MB. A sheet of 1.5 MB works.

## 2027-01-08, at f0d4e56

I ran the released page in Chromium 156, and looked where the review above didn't:

- the English readings, the scores and the inspector's words, for about 140 hand-written selectors;
- about 5,000 generated selectors, with picks, steps, rivals and repairs. Those of the 300 or so repairs that have no undecided part were compared with Chromium;
- about 9,600 scraps of broken markup, against a live page's tree, and forms whose fields are named after DOM properties;
- four real documentation pages with real sheets, at 375 and 1200 pixels, where about 10,000 winners agreed with Chromium's computed styles;
- about 150 hand-written sheets and samples, with common slips, invisible characters, and yours spelled in other ways;
- real keys and pastes, Back and Forward, mangled links, dark mode, and a real page of 15,000 elements.

I saw no panic, no wrong verdict on a selector, no wrong tree, no repair that broke its promise, and nothing slow. Nothing above has been fixed yet, and I don't repeat it.

### Bugs, worst first

Unless it's given, the markup is `<div class="col">Tea</div>`. The last element is picked, and Selector and Screen width are empty.

**1. Yours "Wins" when a slip just before it makes the browser drop it.** Selector is `.col { color: red }`, and the sheet has a stray semicolon:

    .col { color: blue };
    .col { color: red }

- Right: blue wins, as in Chromium, and as the page itself says when Selector is empty. Yours is on line 2, letter for letter, and README says that such a rule "is yours and keeps its place". This is a common reason for a rule not to apply.
- Seen: "Yours isn't in the style sheets, so it's taken to come last". Red "Wins", and blue "Loses to the later declaration". The notice lists `; .col`, but doesn't tie it to yours.
- It's the same after a `// comment` line, one `}` too many, an unclosed comment, or an `@import` with no semicolon. After a byte order mark (U+FEFF), as when two files are joined, there's no notice either.

**2. After Back, a reload loses the work that's on the screen.** Type `.mine` in Selector and `.mine{top:0}` in Style sheet. In the same tab, go to another page, and then open a copied link to other work. Go Back twice, which shows your own work again, and reload.

- Right: your work stays. README says that it "outlasts a reload", and that there's an Undo whenever it's replaced.
- Seen: the link's work takes its place, and no Undo is offered.

**3. The inspector hides the white space that made an attribute test fail.** Selector is `[class="btn primary"]`, and the markup has two spaces between the classes, or a line break:

    <a class="btn  primary">Go</a>

- Right: it's rejected, and the reason shows how the two values differ. SPEC.md has a click reveal the test that failed.
- Seen: "That step needs an element that has the attribute class set to “btn primary”. But a.btn.primary has class set to “btn primary”." The two look the same, and the tree shows one space too. Two spaces in the selector's value are hidden in the same way.

**4. A nested rule that starts with a combinator isn't found as yours.** Selector is `> .col { color: red }`, copied from this sheet:

    body { > .col { color: red } }
    body .col { color: blue }

- Right: yours is at line 1, and loses to blue. README says that "a nested rule is the same as yours if its text is". It works if both have `& > .col`.
- Seen: nothing is marked as yours. The notice lists the rule as left out for a mistake, and says to write its parent's selector first. If you do, `body > .col { color: red }` is taken to come last and "Wins", though Chromium shows blue.

**5. A doubt about yours can be blank.** Selector is `.col, .col::-moz-selection { color: red }`, and the sheet is empty.

- Right: "Depends on ::-moz-selection.", as when the same rule is in the sheet.
- Seen: red "May win", with "Depends on ."

**6. A selector that's copied with its opening brace is said to be missing from the sheet.** Selector is `.col {`, and the sheet is `.col { color: red }`.

- Right: nothing is said of yours, as with `.col`. README says that yours is "a whole rule".
- Seen: "Yours isn't in the style sheets, so it's taken to come last. It sets nothing on this element."

**7. Four rare inputs get a wrong winner, with no notice.** The first three come after `.col { color: blue }`.

- With `style="<!-- color:red"` on the `<div>`, red "Wins". Chromium shows blue.
- With `.z { :is(:matches(&), .col) { color: red } }`, blue "Wins", and red isn't listed. Chromium shows red.
- If blue is in a `<style title="a">`, and red in a later `<style title=" ">`, red "Wins". Chromium shows blue.
- In `.col { text-transform: uppercase; -epub-text-transform: none }`, both "Win". Chromium gives `none`, and README has an old name compete as the property that Chromium takes it for.

### For the owner to decide

1. **Should a logical property lose to a shorthand that sets all four sides?** Take `@layer utilities { .col { margin-inline: auto } } * { margin: 0 }`, a reset beside a utility class. `margin: 0` wins in every writing mode. The page says that `margin-inline: auto` "Applies" unless `margin: 0` wins, which "Depends on the text's direction and writing mode". That follows README, but sends the author the wrong way.
2. **Should the page warn of animations?** With `.col { color: blue; animation: k 0s forwards } @keyframes k { to { color: red } }`, blue "Wins", and Chromium shows red. Neither the page nor README says that animations aren't counted.
3. **Should a no-break space get a notice?** CSS that's copied from a web page can be indented with U+00A0. With two of those before `color: red` in a later `.col` rule, Chromium drops the declaration. The page shows two rows that both read `color`, with blue and red each winning one. README says that names aren't checked, but the caveat on the page speaks only of values.

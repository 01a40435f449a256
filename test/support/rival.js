// Compares what the page says of yours against Rival with what the browser's own cascade does.
import { arena, contestant } from "./cases.js";
import { all, type } from "./page.js";
import { count, failures } from "./report.js";

const stage = document.body.appendChild(document.createElement("iframe")).contentDocument;
stage.write(`<!doctype html>${arena}`);
stage.close();
const sheet = new stage.defaultView.CSSStyleSheet();
stage.adoptedStyleSheets = [sheet];
const element = [...stage.querySelectorAll("*")].at(-1);

// Each rewrites a selector as its undecided parts might turn out.
const worlds = [":is(*)", `:is(*, ${"#x".repeat(20)})`].flatMap(enclosing =>
  [":hover", ":nth-child(n)"].map(hover =>
    text => text.replaceAll("&", enclosing).replaceAll(":hover", hover)));

const applies = selector => element.matches(selector);

function outcome(yours, rival) {
  if (prevailsWhenFirst(yours, rival)) return "Yours wins";
  return prevailsWhenFirst(rival, yours) ? "The rival wins" : "It’s a tie";
}

function prevailsWhenFirst(first, second) {
  sheet.replaceSync(`${first} { order: 1 } ${second} { order: 2 }`);
  return getComputedStyle(element).order === "1";
}

// An outcome on the scoreboard is either about the whole rules, or says which two selectors it's about.
function checkScope(mine, rivals) {
  const scopes = all(".scope").map(scope => scope.textContent);
  const pairs = mine.length + rivals.length > 2 ? rivals.map(it => `only ${mine[0]} with the rival ${it},`) : [];
  if (scopes.length !== pairs.length || !pairs.every((pair, at) => scopes[at].includes(pair))) {
    failures.push(`${mine}\n  against ${rivals}\n  says ${scopes}\n  wants ${pairs}`);
  }
}

// A winner that's named has to win however the undecided parts turn out, and without such parts one
// has to be named. The last element of `arena` has to be picked.
export async function checkRival(hasDoubts) {
  const rivals = contestant(hasDoubts);
  const mine = contestant(hasDoubts);
  const [yours, rival] = [mine.join(", "), rivals.join(", ")];
  await type("#selector", yours);
  await type(".rival input", rival);
  checkScope(mine, rivals);
  if (all("#inspector [data-standing=match]").length === 0) return;

  const rows = all(".advice").map(row => row.textContent);
  for (const settle of worlds) {
    const wanted = outcome(settle(yours), settle(rival));
    const isRight = row => row.includes(wanted) || (hasDoubts && row.includes("winner is undecided"));
    if (rivals.some((choice, at) => applies(settle(choice)) && !isRight(rows[at]))) {
      return failures.push(`${yours}\n  against ${rival}\n  shows ${rows}\n  wants ${wanted}`);
    }
  }
  count("contests");
}

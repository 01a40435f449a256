// Types each case into the page, and compares what it shows with what the browser itself matches.
import { applies, outcome, worlds } from "./cascade.js";
import {
  arena, contestant, corners, doubtfulSelector, elementNames, hyphenatedNames, largeFormulas, markup,
  mistyped, namespaceCases, nestedControls, noscriptPage, oddClasses, quotedTags, selector,
  shadowHosts, shadowPage, spellings, strayMarks, strayParts, strayTokens, tableParts, wholePage,
} from "./cases.js";
import { livePage } from "./live_page.js";
import { isRefused, standings } from "./oracle.js";
import { all, failures, paste, pause, type } from "./page.js";
import { trySheets, tryWidths } from "./sheets.js";
import { trySpeed } from "./speed.js";
import { tryValues } from "./values.js";

const seen = { matches: 0, rejected: 0, undecided: 0, dropped: 0, contests: 0, escapes: 0 };

// Returns the page that the browser makes of the markup, and checks that the tree shows the same.
async function setMarkup(text) {
  await paste(text);
  const page = livePage(text);
  const shown = all(".element").map(row => row.ariaLevel + row.querySelector("code").textContent);
  const wanted = outline(page.documentElement, 1);
  if (`${shown}` !== `${wanted}`) failures.push(`${text}\n  shows ${shown}\n  wants ${wanted}`);
  return page;
}

function outline(element, level) {
  const attributes = [...element.attributes].map(it => ` ${it.name}${it.value && `="${it.value}"`}`);
  const inside = [...element.children].flatMap(child => outline(child, level + 1));
  return [`${level}<${element.localName}${attributes.join("")}>`, ...inside];
}

async function compare(text, selectors) {
  // The page puts a table around a stray cell, and the browser has to be given the same.
  const page = await setMarkup(text.startsWith("<td") ? `<table>${text}` : text);
  const elements = [...page.querySelectorAll("*")];
  for (const first of selectors) {
    const query = first.text + (first.others ?? "");
    await type("#selector", query);
    const shown = all(".standing").map(row => row.textContent);
    const fail = wanted => failures.push(`${query}\n  on ${text}\n  shows ${shown}\n  wants ${wanted}`);

    // No verdict may contradict what the browser really does with the rule.
    const verdicts = shown.map(words => words.replace(/^out at .*/, "rejected"));
    const applies = element => !isRefused(query) && element.matches(first.text);
    const real = elements.map(element => (applies(element) ? "matches" : "rejected"));
    const agrees = (word, at) => word === real[at] || (first.parts && word === "undecided");
    if (verdicts.length !== real.length || !verdicts.every(agrees)) fail(real);
    for (const word of verdicts) seen[word] += 1;

    // If its parts are known, so are the undecided elements and the steps to blame.
    const exact = first.parts && standings(first, query, page);
    if (exact && `${exact}` !== `${shown}`) fail(exact);

    // A view that panics is left blank, so this also catches a step that can't be explained.
    all(".element").at(-1).click();
    await pause();
    const legs = all("#inspector li").map(leg => leg.classList.contains("fatal"));
    const blamed = Number(shown.at(-1).match(/\d+/) ?? 0);
    const length = blamed || (first.parts ?? all(".part")).length;
    if (legs.length !== length || legs.indexOf(true) !== blamed - 1) {
      failures.push(`${query}\n  isn't explained on ${text}`);
    }
  }
}

// A scrap can be cut from anywhere in a page, so any element may start it.
async function checkKept(name) {
  await paste(`<${name} id=first>`);
  await type("#selector", `${name}#first`);
  if (all(".element[data-standing=match]").length !== 1) failures.push(`a leading <${name}> is lost`);
}

// A part is lost for want of a table if it isn't on the page, but would be with a <table> before it.
async function checkLostParts(tags) {
  const isLost = (tag, at) => {
    const isKept = lead => livePage(tags.with(at, lead + tag.replace(">", " id=it>")).join("")).getElementById("it");
    return tableParts.includes(tag) && !isKept("") && isKept("<table>");
  };
  const wanted = [...new Set(tags.filter(isLost))];
  await setMarkup(tags.join(""));
  const named = all(".notice").flatMap(notice => notice.textContent.match(/<(?!table)\w+>/g));
  if (`${named}` !== `${wanted}`) failures.push(`${tags.join("")}\n  names ${named}\n  wants ${wanted}`);
}

// `*` would match everything, but not in a list that the browser drops.
async function checkDropped(text) {
  if (!isRefused(`*, ${text}`)) return;
  seen.dropped += 1;
  await type("#selector", `*, ${text}`);
  if (all("[data-standing=match]").length > 0) failures.push(`*, ${text}\n  is dropped, but matches`);
}

// The page may call such a selector a mistake or leave it undecided, but mustn't get it wrong.
async function checkUnusual(text, page) {
  await type("#selector", text);
  const styled = isRefused(text) ? [] : [...page.querySelectorAll(text)];
  const elements = page.querySelectorAll("*");
  const isWrong = (row, at) => row.textContent.startsWith(styled.includes(elements[at]) ? "out" : "matches");
  if (all(".standing").some(isWrong)) failures.push(`${JSON.stringify(text)} gets a wrong verdict`);
}

// An element is undecided just if a script that makes it a control would change what it matches.
async function checkScriptedControl(name) {
  const text = `<${name}></${name}><${name} disabled></${name}><svg><${name}>`;
  const stage = document.body.appendChild(document.createElement("iframe")).contentWindow;
  stage.document.body.innerHTML = text;
  const controls = () => [...stage.document.querySelectorAll("*")].map(it => it.matches(":disabled, :enabled"));
  const before = controls();
  class Control extends stage.HTMLElement { static formAssociated = true; }
  try {
    stage.customElements.define(name.toLowerCase(), Control);
  } catch (error) {
    if (error.name !== "SyntaxError") throw error;
  }

  const wanted = controls().map((is, at) => is !== before[at]);
  await paste(text);
  for (const query of [":disabled", ":enabled", ":not(:disabled)"]) {
    await type("#selector", query);
    const shown = all(".standing").map(row => row.textContent === "undecided");
    if (`${shown}` !== `${wanted}`) failures.push(`${query}\n  on ${text}\n  leaves open ${shown}\n  wants ${wanted}`);
  }
}

// If a class is a mistake as it stands, the advice has to spell it as the browser would.
async function checkEscapes() {
  await paste(`<p class="${oddClasses.join(" ").replaceAll("&", "&amp;").replaceAll('"', "&quot;")}">`);
  for (const name of oddClasses) {
    await type("#selector", `body > p.${name}`);
    const advice = all(".blueprint .mistake p")[0]?.textContent;
    if (advice?.includes(`Write .${CSS.escape(name)} for`)) seen.escapes += 1;
    else if (advice) failures.push(`.${name}\n  gets ${advice}`);
  }
  if (seen.escapes < 150) failures.push(`Only ${seen.escapes} classes were escaped.`);
}

// An outcome on the scoreboard is either about the whole rules, or says which two selectors it's about.
function checkScope(mine, rivals) {
  const scopes = all(".scope").map(scope => scope.textContent);
  const pairs = mine.length + rivals.length > 2 ? rivals.map(it => `only ${mine[0]} with the rival ${it},`) : [];
  if (scopes.length !== pairs.length || !pairs.every((pair, at) => scopes[at].includes(pair))) {
    failures.push(`${mine}\n  against ${rivals}\n  says ${scopes}\n  wants ${pairs}`);
  }
}

// A winner that's named has to win however the undecided parts turn out, and without such parts one
// has to be named.
async function checkContest(hasDoubts) {
  const rivals = contestant(hasDoubts);
  const mine = contestant(hasDoubts);
  const [yours, rival] = [mine.join(", "), rivals.join(", ")];
  await type("#selector", yours);
  await type(".rival input", rival);
  checkScope(mine, rivals);
  if (all("#inspector [data-standing=match]").length === 0) return;

  const rows = all(".advice").map(row => row.textContent);
  for (const settle of worlds) {
    const wanted = outcome(settle(yours), settle(rival));
    const isRight = row => row.includes(wanted) || (hasDoubts && row.includes("winner is undecided"));
    if (rivals.some((choice, at) => applies(settle(choice)) && !isRight(rows[at]))) {
      return failures.push(`${yours}\n  against ${rival}\n  shows ${rows}\n  wants ${wanted}`);
    }
  }
  seen.contests += 1;
}

async function trySelectors() {
  for (const make of [selector, doubtfulSelector]) {
    for (let round = 0; round < 40; round += 1) {
      await compare(markup(), Array.from({ length: 15 }, (_, index) => make(index % 3)));
    }
  }

  const page = await setMarkup("<a>");
  for (const text of [...spellings, ...Array.from({ length: 600 }, mistyped)]) await checkDropped(text);
  for (const text of [...strayTokens, ...largeFormulas]) await checkUnusual(text, page);

  await setMarkup(arena);
  all(".element").at(-1).click();
  for (let round = 0; round < 400; round += 1) await checkContest(round % 2 === 1);
  if (seen.contests < 200) failures.push(`Only ${seen.contests} contests were held and came out right.`);
}

async function trySamples() {
  for (const [text, selectors] of [...corners, ...namespaceCases]) {
    await compare(text, selectors.map(query => ({ text: query })));
  }

  for (let round = 0; round < 200; round += 1) await compare(wholePage(), [{ text: ":empty" }]);
  for (let round = 0; round < 300; round += 1) await compare(nestedControls(), [{ text: ":disabled" }]);
  for (const name of elementNames) await checkKept(name);
  for (const text of quotedTags) await setMarkup(text);
  for (const name of [...hyphenatedNames, "div", "button"]) await checkScriptedControl(name);
  await checkEscapes();
}

async function tryTrees() {
  for (let round = 0; round < 400; round += 1) await compare(noscriptPage(), [{ text: ":empty" }]);
  for (let round = 0; round < 200; round += 1) await checkLostParts(strayParts());
  for (let round = 0; round < 300; round += 1) await setMarkup(shadowPage());
  for (const text of [...shadowHosts, ...strayMarks]) await setMarkup(text);
}

const suites = {
  "#selectors": trySelectors, "#samples": trySamples, "#trees": tryTrees, "#sheets": trySheets, "#speed": trySpeed,
  "#widths": tryWidths, "#values": tryValues,
};

async function run() {
  while (all(".element").length === 0) await pause();
  await suites[location.hash](seen);
}

await run().catch(error => failures.push(error.stack));
const body = JSON.stringify({ summary: JSON.stringify(seen), failures: failures.slice(0, 10) });
await fetch("/report", { method: "POST", body });

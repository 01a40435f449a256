// Compares the page's tree and its verdicts with what the browser itself builds and matches.
import { livePage } from "./live_page.js";
import { isRefused, standings } from "./oracle.js";
import { all, paste, pause, type } from "./page.js";
import { count, failures } from "./report.js";

// Returns the page that the browser makes of the markup, and checks that the tree shows the same.
export async function setMarkup(text) {
  await paste(text);
  const page = livePage(text);
  const shown = all(".element").map(row => row.ariaLevel + row.querySelector("code").textContent);
  const wanted = outline(page.documentElement, 1);
  if (`${shown}` !== `${wanted}`) failures.push(`${text}\n  shows ${shown}\n  wants ${wanted}`);
  return page;
}

function outline(element, level) {
  const attributes = [...element.attributes].map(it => ` ${it.name}${it.value && `="${it.value}"`}`);
  const inside = [...element.children].flatMap(child => outline(child, level + 1));
  return [`${level}<${element.localName}${attributes.join("")}>`, ...inside];
}

export async function compare(text, selectors) {
  // The page puts a table around a stray cell, and the browser has to be given the same.
  const page = await setMarkup(text.startsWith("<td") ? `<table>${text}` : text);
  const elements = [...page.querySelectorAll("*")];
  for (const first of selectors) {
    const query = first.text + (first.others ?? "");
    await type("#selector", query);
    const shown = all(".standing").map(row => row.textContent);
    const fail = wanted => failures.push(`${query}\n  on ${text}\n  shows ${shown}\n  wants ${wanted}`);

    // No verdict may contradict what the browser really does with the rule.
    const verdicts = shown.map(words => words.replace(/^out at .*/, "rejected"));
    const applies = element => !isRefused(query) && element.matches(first.text);
    const real = elements.map(element => (applies(element) ? "matches" : "rejected"));
    const agrees = (word, at) => word === real[at] || (first.parts && word === "undecided");
    if (verdicts.length !== real.length || !verdicts.every(agrees)) fail(real);
    for (const word of verdicts) count(word);

    // If its parts are known, so are the undecided elements and the steps to blame.
    const exact = first.parts && standings(first, query, page);
    if (exact && `${exact}` !== `${shown}`) fail(exact);

    // A view that panics is left blank, so this also catches a step that can't be explained.
    all(".element").at(-1).click();
    await pause();
    const legs = all("#inspector li").map(leg => leg.classList.contains("fatal"));
    const blamed = Number(shown.at(-1).match(/\d+/) ?? 0);
    const length = blamed || (first.parts ?? all(".part")).length;
    if (legs.length !== length || legs.indexOf(true) !== blamed - 1) {
      failures.push(`${query}\n  isn't explained on ${text}`);
    }
  }
}

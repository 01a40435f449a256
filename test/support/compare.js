// Types each case into the page, and compares what it shows with what the browser itself matches.
import { corners, markup, selector } from "./cases.js";

const frame = document.querySelector("iframe");
const all = query => [...frame.contentDocument.querySelectorAll(query)];
const pause = () => new Promise(resolve => setTimeout(resolve));
const failures = [];
const seen = { matches: 0, rejected: 0, undecided: 0 };

async function type(id, text) {
  const [field] = all(`#${id}`);
  field.value = text;
  field.dispatchEvent(new InputEvent("input", { bubbles: true }));
  await pause();
}

async function openTab(label) {
  all("[role=tab]").find(tab => tab.textContent === label).click();
  await pause();
}

// Returns the elements that the browser makes of the markup.
async function setMarkup(text) {
  await openTab("Edit markup");
  await type("markup", text);
  await openTab("Elements");
  const parsed = new DOMParser().parseFromString(`<!doctype html>${text}`, "text/html");
  return [...parsed.querySelectorAll("*")];
}

async function compare(text, selectors) {
  // The page puts a table around a stray cell, and the browser has to be given the same.
  const elements = await setMarkup(text.startsWith("<td") ? `<table>${text}` : text);
  for (const query of selectors) {
    await type("selector", query);
    const shown = all(".standing").map(row => row.textContent.replace(/^out at .*/, "rejected"));
    const wanted = elements.map(element => (element.matches(query) ? "matches" : "rejected"));
    const mayDoubt = /:hover|:lang/.test(query);
    const agrees = (word, at) => word === shown[at] || (mayDoubt && shown[at] === "undecided");
    if (shown.length !== wanted.length || !wanted.every(agrees)) {
      failures.push(`${query}\n  on ${text}\n  shows ${shown}\n  wants ${wanted}`);
    }
    for (const word of shown) seen[word] += 1;

    // A view that panics is left blank, so this catches an explanation that can't be given.
    all(".element").at(-1).click();
    await pause();
    if (all("#inspector li").length === 0) failures.push(`${query}\n  isn't explained on ${text}`);
  }
}

async function run() {
  while (all(".element").length === 0) await pause();
  for (const [text, selectors] of corners) await compare(text, selectors);
  for (let round = 0; round < 40; round += 1) {
    await compare(markup(), Array.from({ length: 15 }, (_, index) => selector(index % 3)));
  }
}

await run().catch(error => failures.push(error.stack));
const body = JSON.stringify({ summary: JSON.stringify(seen), failures: failures.slice(0, 10) });
await fetch("/report", { method: "POST", body });

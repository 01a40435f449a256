// Has the browser's own cascade say which of two rules wins an element.
import { arena } from "./cases.js";

const stage = document.body.appendChild(document.createElement("iframe")).contentDocument;
stage.write(`<!doctype html>${arena}`);
stage.close();
const sheet = new stage.defaultView.CSSStyleSheet();
stage.adoptedStyleSheets = [sheet];
const element = [...stage.querySelectorAll("*")].at(-1);

// Each rewrites a selector as its undecided parts might turn out.
export const worlds = [":is(*)", `:is(*, ${"#x".repeat(20)})`].flatMap(enclosing =>
  [":hover", ":nth-child(n)"].map(hover =>
    text => text.replaceAll("&", enclosing).replaceAll(":hover", hover)));

export const applies = selector => element.matches(selector);

export function outcome(yours, rival) {
  if (prevailsWhenFirst(yours, rival)) return "Yours wins";
  return prevailsWhenFirst(rival, yours) ? "The rival wins" : "It’s a tie";
}

function prevailsWhenFirst(first, second) {
  sheet.replaceSync(`${first} { order: 1 } ${second} { order: 2 }`);
  return getComputedStyle(element).order === "1";
}

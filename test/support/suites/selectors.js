// Selectors: their verdicts, the lists that a browser drops, and their scores against Rival.
import {
  arena, doubtfulSelector, largeFormulas, markup, mistyped, selector, spellings, strayTokens,
} from "../cases.js";
import { isRefused } from "../oracle.js";
import { all, type } from "../page.js";
import { count, expectAtLeast, failures } from "../report.js";
import { checkRival } from "../rival.js";
import { compare, setMarkup } from "../verdicts.js";

// `*` would match everything, but not in a list that the browser drops.
async function checkDropped(text) {
  if (!isRefused(`*, ${text}`)) return;
  count("dropped");
  await type("#selector", `*, ${text}`);
  if (all("[data-standing=match]").length > 0) failures.push(`*, ${text}\n  is dropped, but matches`);
}

// The page may call such a selector a mistake or leave it undecided, but mustn't get it wrong.
async function checkUnusual(text, page) {
  await type("#selector", text);
  const styled = isRefused(text) ? [] : [...page.querySelectorAll(text)];
  const elements = page.querySelectorAll("*");
  const isWrong = (row, at) => row.textContent.startsWith(styled.includes(elements[at]) ? "out" : "matches");
  if (all(".standing").some(isWrong)) failures.push(`${JSON.stringify(text)} gets a wrong verdict`);
}

export async function run() {
  for (const make of [selector, doubtfulSelector]) {
    for (let round = 0; round < 40; round += 1) {
      await compare(markup(), Array.from({ length: 15 }, (_, index) => make(index % 3)));
    }
  }

  const page = await setMarkup("<a>");
  for (const text of [...spellings, ...Array.from({ length: 600 }, mistyped)]) await checkDropped(text);
  for (const text of [...strayTokens, ...largeFormulas]) await checkUnusual(text, page);

  await setMarkup(arena);
  all(".element").at(-1).click();
  for (let round = 0; round < 400; round += 1) await checkRival(round % 2 === 1);
  expectAtLeast({ contests: 200 });
}

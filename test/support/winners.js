// Compares the winners that the page names with those of the browser's own cascade.
import { below, oneOf, several } from "./chance.js";
import { all, paste, pause, setWidth, type } from "./page.js";
import { count, failures } from "./report.js";

const selectors = [
  "a", "a", "*", ".x", ".x", "#n a", "nav", "nav", "#n, b", "a, #z", "a.x, #n > a", ":where(#n) .x",
  ":is(a, #z)", "b", "a::before", "a, #n a::after", ":has(> a)", "& a",
];
const nestedSelectors = ["&", "&", "& &", "&.x", "> a", "nav &", "nav > &, #z", ":not(&)", ":where(&)"];
const doubtfulSelectors = ["a:hover", "a, #n:hover a", ".x, b:bogus", ":is(a, #n a:bogus)", "nav:hover"];
const layers = ["@layer p", "@layer p", "@layer q", "@layer p.q", "@layer"];
const conditions = ["@media (one)", "@supports (two)"];
const breakpoints = ["print", "(min-width: 600px)", "(width < 600px)", "not screen and (width: 601px)"];
const slips = ["a..b { order: 0 }", ";", "}", "top 0;", "/* } */", "content: '}';", "@x;", "@font-face { }"];

// A declaration is known by its number, which no other has.
let lastNumber = 0;

// What's in Screen width. If it's empty, no breakpoints are used.
let width = "";

function declaration(hasDoubts) {
  const name = oneOf(["margin", "margin-top", "MARGIN-LEFT", ...(hasDoubts ? ["margin-block-start"] : [])]);
  return `${name}: ${(lastNumber += 1)}px${below(5) === 0 ? " !important" : ""};`;
}

function items(depth, isNested, hasDoubts) {
  return several(1, 3, () => {
    const kind = below(12);
    if (isNested && (depth === 0 || kind < 5)) return declaration(hasDoubts);
    if (kind === 5) return below(2) ? oneOf(slips) : isNested ? "" : "@layer q, p;";
    if (kind > 8 && depth > 0) {
      const heading = width && below(2) ? `@media ${oneOf(breakpoints)}` : oneOf(hasDoubts && below(2) ? conditions : layers);
      return `${heading} {\n${items(depth - 1, isNested, hasDoubts)}\n}`;
    }

    const kinds = [selectors, isNested ? nestedSelectors : selectors, ...(hasDoubts ? [doubtfulSelectors] : [])];
    return `${oneOf(oneOf(kinds))} {\n${items(Math.max(depth - 1, 0), true, hasDoubts)}\n}`;
  }).join("\n");
}

// Each bit of `world` settles one thing that's undecided.
function settle(text, world) {
  const choose = (bit, no, yes) => (world >> bit & 1 ? yes : no);
  return text
    .replaceAll("(one)", choose(0, "print", "all"))
    .replaceAll("(two)", choose(1, "(no: no)", "(top: 0)"))
    .replaceAll(":hover", choose(2, ":hover", ":nth-child(n)"))
    .replaceAll(":bogus", choose(3, ":bogus", ":nth-child(n)"));
}

export const stage = document.body.appendChild(document.createElement("iframe")).contentDocument;
stage.write("<!doctype html>");
stage.close();

export async function useWidth(pixels) {
  width = pixels;
  await setWidth(stage, width);
}

// The numbers of the declarations that win the top and the left, or 0.
function realWinners(sheet, markup, world) {
  stage.documentElement.innerHTML = settle(`<style>${sheet}</style>${markup}`, world);
  stage.documentElement.style.writingMode = world & 16 ? "vertical-lr" : "";
  const style = getComputedStyle(stage.querySelector("a"));
  return { "margin-top": parseInt(style.marginTop), "margin-left": parseInt(style.marginLeft) };
}

const competing = ".contender:not([data-role=ruled_out]) .declaration";

async function showAll() {
  for (let more; ([more] = all("#winners button")).length > 0; await pause()) more.click();
}

function shownFor(longhand) {
  const titled = name => all(".property").find(row => row.querySelector("h3 code").textContent.split(", ").includes(name));
  const row = titled(longhand) ?? titled("margin");
  return role => [...(row?.querySelectorAll(`[data-role=${role}] .declaration`) ?? [])]
    .map(it => Number(it.textContent.match(/\d+/)));
}

export async function checkSheet(hasDoubts) {
  lastNumber = 0;
  const sheet = items(3, false, hasDoubts) + items(2, false, hasDoubts);
  const inline = below(4) === 0 ? declaration(hasDoubts) : "";
  const media = hasDoubts && below(3) === 0 ? " media='(one)'" : width && below(2) ? ` media='${oneOf(breakpoints)}'` : "";
  const markup = `<nav id=n><style${media}>${items(2, false, hasDoubts)}</style><a class=x style="${inline}">`;
  await type("#sheet", sheet);
  await paste(markup);
  all(".element").at(-1).click();
  await pause();
  await showAll();

  const fail = words => failures.push(`${sheet}\n  on ${markup} ${width}\n  ${words}`);
  for (const longhand of ["margin-top", "margin-left"]) {
    const shown = shownFor(longhand);
    const [best = 0] = [...shown("winner"), ...shown("favorite")];
    const possible = [best, ...shown("threat"), ...(best === 0 ? logicalNumbers() : [])];
    for (let world = 0; world < (hasDoubts ? 32 : 1); world += 1) {
      const real = realWinners(sheet, markup, world)[longhand];
      if (!possible.includes(real)) return fail(`${longhand} is ${real} in world ${world}, not ${possible}`);
    }

    if (possible.length > 1 && !hasDoubts) return fail(`${longhand} is left undecided`);
    if (shown("winner").length > 0) count("winners");
    if (shown("threat").length > 0) count("undecided");
    if (shown("ruled_out").length > 0) count("ruledOut");
  }

  if (all(".why").some(it => it.textContent === "Depends on .")) return fail("a doubt isn't named");

  // A declaration competes just if it would apply by itself.
  const listed = all(competing).map(it => Number(it.textContent.match(/\d+/)));
  for (let number = 1; number <= lastNumber; number += 1) {
    const alone = text => text.replace(/(\d+)px(?!\))/g, (whole, digits) => (Number(digits) === number ? whole : "none"));
    const worlds = hasDoubts ? [0, 15] : [0];
    const applies = worlds.some(world => Object.values(realWinners(alone(sheet), alone(markup), world)).includes(number));
    if (applies && !listed.includes(number)) return fail(`${number} applies, but isn't listed`);
    if (!applies && listed.includes(number) && !hasDoubts) return fail(`${number} is listed, but doesn't apply`);
  }
}

// A physical property has no row if only a logical one sets it.
function logicalNumbers() {
  const texts = all(competing).map(it => it.textContent);
  return texts.filter(text => text.startsWith("margin-block")).map(text => Number(text.match(/\d+/)));
}

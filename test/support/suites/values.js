// Compares what the page makes of a value's colons and exclamation marks with what the browser keeps.
import { below, oneOf, several } from "../chance.js";
import { all, paste, pause, type } from "../page.js";
import { count, expectAtLeast, failures } from "../report.js";

const strays = [
  " left: 0", "\nleft:0", ":", " !importnat", "!", " !important 1px", "!important left: 0", " !important !",
  " \\\\: a", " \\\\!a", " <!-- a",
];
const harmless = [
  " 1px", ' "a: b!"', " 'var(--x)'", " /* : ! var(--x) */", " f(a: b!)", " [a: !]", " url(data:x!)", " a\\:b",
  " a\\!b", " a\\3a b", " -var(--x)", " #var(--x)", " var (--x)",
];
const substitutions = [
  " var(--x)", " VAR( --x, 1px)", " v\\61r(--x)", " calc(1px + var(--x))", " env(a)", " attr(a)", " if(else: 1px)",
  " --f()",
];
const endings = ["", "", " !important", "! /**/ IMPORTANT ", "\\\\!important"];

function parsed(property, declaration) {
  const { style } = document.createElement("a");
  style.cssText = declaration;
  return { isKept: style.length > 0, isImportant: style.getPropertyPriority(property) !== "" };
}

// Each puts the declaration where it would beat the sheet's first rule.
const homes = [
  declaration => ({ rule: `a { ${declaration} }` }),
  declaration => ({ selector: `a { ${declaration.replaceAll("\n", " ")} }` }),
  declaration => ({ style: declaration.replaceAll('"', "&quot;") }),
];

async function checkValue() {
  const property = oneOf(["top", "top", "--a"]);
  const pieces = several(1, 3, () => oneOf(oneOf([strays, harmless, substitutions])));
  const declaration = `${property}: 1px${pieces.join("")}${oneOf(endings)}`;
  const { rule = "", selector = "", style = "" } = homes[below(homes.length)](declaration);
  await type("#sheet", `a { ${property}: auto } ${rule}`);
  await type("#selector", selector);
  await paste(`<a style="${style}">`);
  all(".element").at(-1).click();
  await pause();

  // With no stray mark, a value isn't checked, so it competes whatever the browser makes of it.
  const hasStray = pieces.some(piece => strays.includes(piece));
  const { isKept, isImportant } = parsed(property, declaration);
  const wins = isKept || !hasStray;
  const winner = all("[data-role=winner] .declaration")[0].textContent;
  const number = query => all(query).length;
  const shown = [winner !== `${property}: auto`, number("[data-role=loser]"), number(".left-out li"), number(".still-read li")];
  const wanted = [wins, Number(wins), Number(!wins), Number(wins && hasStray)];
  if (`${shown}` !== `${wanted}`) failures.push(`${declaration}\n  shows ${shown}\n  wants ${wanted}`);
  if (isKept && winner.endsWith(" !important") !== isImportant) failures.push(`${declaration}\n  wins as ${winner}`);
  if (hasStray) count(isKept ? "kept" : "dropped");
}

export async function run() {
  for (let round = 0; round < 600; round += 1) await checkValue();
  expectAtLeast({ kept: 50, dropped: 150 });
}

// Compares what the page makes of media queries with what the browser does in a frame that wide.
import { below, oneOf, several } from "./chance.js";
import { all, paste, pause, setWidth, type } from "./page.js";
import { count, expectAtLeast, failures } from "./report.js";

const lengths = ["600px", "600PX", "599.98px", "600.5px", "37.5em", "37.5rem", "6e2px", "+601px", "0", "-1px", "600"];
const signs = ["<", "<=", "=", ">=", ">"];
const media = ["screen", "all", "print", "SCREEN", "tv"];
const unread = ["(hover)", "(height > 0)", "(orientation: portrait)", "(bogus)", "(width > 50vw)", "(width: calc(600px))"];
const strays = ["and", "or", "not", "only", "screen", ",", "layer", "1px", "()", "not(width)", "(min-width)"];
const gap = () => oneOf([" ", " ", " ", "\n", "/**/", " /* ) */ "]);

const tests = [
  () => ["(", oneOf(["min-width", "max-width", "width", "Min-Width"]), ":", oneOf(lengths), ")"],
  () => ["(", "width", oneOf(signs), oneOf(lengths), ")"],
  () => ["(", oneOf(lengths), oneOf(signs), "width", ")"],
  () => ["(", oneOf(lengths), oneOf(signs), "width", oneOf(signs), oneOf(lengths), ")"],
];

function term(depth, hasDoubts) {
  if (depth > 0 && below(4) === 0) return ["(", ...condition(depth - 1, hasDoubts), ")"];
  return hasDoubts && below(3) === 0 ? [oneOf(unread)] : oneOf(tests)();
}

const joined = (parts, word) => parts.flatMap((part, at) => (at === 0 ? part : [word, ...part]));

function condition(depth, hasDoubts) {
  if (below(5) === 0) return ["not", ...term(depth, hasDoubts)];
  return joined(several(1, 3, () => term(depth, hasDoubts)), oneOf(["and", "or"]));
}

function query(hasDoubts) {
  if (below(2) === 0) return condition(2, hasDoubts);
  const medium = [...oneOf([[], [], ["not"], ["only"]]), oneOf(media)];
  return below(4) === 0 ? medium : [...medium, "and", ...condition(1, hasDoubts)];
}

// A list with doubts may also have a token too many, or too few.
function list(hasDoubts) {
  const tokens = joined(several(1, 2, () => query(hasDoubts)), ",");
  const at = below(tokens.length);
  if (hasDoubts && below(2) === 0) {
    if (below(2) === 0 || "()".includes(tokens[at])) tokens.splice(at, 0, oneOf(strays));
    else tokens.splice(at, 1);
  }
  return tokens.map(token => token + gap()).join("");
}

export async function checkQueries(stage) {
  await paste("<a>");
  all(".element").at(-1).click();
  await pause();
  for (let round = 0; round < 100; round += 1) {
    const hasDoubts = round % 2 === 1;
    const lists = several(30, 30, () => list(hasDoubts));
    const sheet = lists.map((text, at) => `@media ${text} { a { --q${at}: on } }`).join("\n");
    stage.documentElement.innerHTML = `<style>${sheet}</style><a>`;
    await type("#sheet", sheet);
    for (const width of [599, 600, 601]) {
      await setWidth(stage, width);
      const style = getComputedStyle(stage.querySelector("a"));
      for (const row of all(".property")) {
        const name = row.querySelector("h3 code").textContent;
        const { role } = row.querySelector("[data-role]").dataset;
        const real = style.getPropertyValue(name) === "on" ? "winner" : "ruled_out";
        count(`${role} queries`);
        if (role !== real && !(hasDoubts && role === "threat")) {
          failures.push(`${lists[name.slice(3)]}\n  is shown as ${role} at ${width}, and not ${real}`);
        }
      }
    }
  }

  expectAtLeast({ "winner queries": 2000, "ruled_out queries": 2000, "threat queries": 500 });
}

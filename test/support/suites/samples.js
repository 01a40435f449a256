// Odd samples: whole pages, namespaces, form controls, custom elements and classes that need escapes.
import {
  corners, elementNames, hyphenatedNames, namespaceCases, nestedControls, oddClasses, quotedTags, wholePage,
} from "../cases.js";
import { all, paste, type } from "../page.js";
import { count, expectAtLeast, failures } from "../report.js";
import { compare, setMarkup } from "../verdicts.js";

// A scrap can be cut from anywhere in a page, so any element may start it.
async function checkKept(name) {
  await paste(`<${name} id=first>`);
  await type("#selector", `${name}#first`);
  if (all(".element[data-standing=match]").length !== 1) failures.push(`a leading <${name}> is lost`);
}

// An element is undecided just if a script that makes it a control would change what it matches.
async function checkScriptedControl(name) {
  const text = `<${name}></${name}><${name} disabled></${name}><svg><${name}>`;
  const stage = document.body.appendChild(document.createElement("iframe")).contentWindow;
  stage.document.body.innerHTML = text;
  const controls = () => [...stage.document.querySelectorAll("*")].map(it => it.matches(":disabled, :enabled"));
  const before = controls();
  class Control extends stage.HTMLElement { static formAssociated = true; }
  try {
    stage.customElements.define(name.toLowerCase(), Control);
  } catch (error) {
    if (error.name !== "SyntaxError") throw error;
  }

  const wanted = controls().map((is, at) => is !== before[at]);
  await paste(text);
  for (const query of [":disabled", ":enabled", ":not(:disabled)"]) {
    await type("#selector", query);
    const shown = all(".standing").map(row => row.textContent === "undecided");
    if (`${shown}` !== `${wanted}`) failures.push(`${query}\n  on ${text}\n  leaves open ${shown}\n  wants ${wanted}`);
  }
}

// If a class is a mistake as it stands, the advice has to spell it as the browser would.
async function checkEscapes() {
  await paste(`<p class="${oddClasses.join(" ").replaceAll("&", "&amp;").replaceAll('"', "&quot;")}">`);
  for (const name of oddClasses) {
    await type("#selector", `body > p.${name}`);
    const advice = all(".blueprint .mistake p")[0]?.textContent;
    if (advice?.includes(`Write .${CSS.escape(name)} for`)) count("escapes");
    else if (advice) failures.push(`.${name}\n  gets ${advice}`);
  }
  expectAtLeast({ escapes: 150 });
}

export async function run() {
  for (const [text, selectors] of [...corners, ...namespaceCases]) {
    await compare(text, selectors.map(query => ({ text: query })));
  }

  for (let round = 0; round < 200; round += 1) await compare(wholePage(), [{ text: ":empty" }]);
  for (let round = 0; round < 300; round += 1) await compare(nestedControls(), [{ text: ":disabled" }]);
  for (const name of elementNames) await checkKept(name);
  for (const text of quotedTags) await setMarkup(text);
  for (const name of [...hyphenatedNames, "div", "button"]) await checkScriptedControl(name);
  await checkEscapes();
}

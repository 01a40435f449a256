// Times the page with a sheet of 250 KB and 2,500 rules, on 1,000 elements.
import { all, paste, pause, type } from "../page.js";
import { failures, seen } from "../report.js";

// In milliseconds. The limit for lag allows for the other scripts, which run alongside this one.
const limits = { paste: 2000, pick: 300, type: 200, width: 500, noWidth: 500 };

const times = (count, make) => Array.from({ length: count }, (_, at) => make(at));
const card = at => `<li class="card card-${at}"><h2>A</h2><p class=text><a class="link on" href=/>B</a></p></li>`;
const markup = `${"<div class='wrap row'>".repeat(8)}<ul id=list>${times(250, card).join("")}`;

const shapes = [
  at => `.card-${at} .link`, at => `#list > .card-${at}:hover a`, at => `.item-${at}, .other-${at} > p`,
  at => `li:nth-child(${at}) a:not(.off)`, at => `.card-${at} ~ li a`, at => `li:has(> .new-${at}) a`,
  at => `:is(.a-${at}, .b-${at}) *`, at => `[data-n="${at}"]`, at => `.wrap .row .x-${at} a.on`,
  at => `.wrap:has(.open-${at}) a`, at => `:nth-child(2 of .card-${at}) a`,
  at => `.first-${at} ~ li ~ li ~ li a`,
];
const body = at => `{\n  color: #${1000 + at};\n  margin: 0 ${at}px;\n  border: 1px solid red;\n  --size-${at}: 100%;\n}`;

// In all but the first, every rule reaches the picked element. In the last, each has its own query.
const sheets = {
  varied: times(2500, at => `${shapes[at % shapes.length](at)} ${body(at)}`),
  nested: times(500, at => `@layer l${at % 9} { .card, .c-${at} { ${times(5, n => `& .x-${n}, > p a ${body(at)}`).join("")} } }`),
  matching: times(2500, at => `${["#list a", ".wrap .link", "a:hover", "li *"][at % 4]} ${body(at)}`),
  responsive: times(2500, at => `@media screen and (min-width: ${at}px) { @layer l${at % 9} { .link { color: #${1000 + at}; margin: 0 ${at}px } } }`),
};

// From the action to the frame that shows it. The best time is the least disturbed by other work.
async function timed(count, act, prepare = () => {}) {
  const taken = [];
  for (let round = 0; round < count; round += 1) {
    await prepare();
    const start = performance.now();
    await act(round);
    await new Promise(requestAnimationFrame);
    await pause();
    taken.push(Math.round(performance.now() - start));
  }
  return Math.min(...taken);
}

export async function run() {
  const rule = ".card a.link { color: red; padding: 0 }";
  await type("#selector", rule);
  await paste(markup);
  const [list] = all(".elements");
  for (let round = 0; round < 3; round += 1) await timed(1, () => (list.scrollTop = list.scrollHeight));
  const links = () => all(".element").filter(row => row.textContent.startsWith("<a"));
  links().at(-1).click();
  for (const [name, rules] of Object.entries(sheets)) {
    const text = rules.join("\n");
    seen[name] = {
      bytes: text.length,
      paste: await timed(3, () => type("#sheet", text), () => type("#sheet", "")),
      pick: await timed(6, round => links().at(-1 - (round + 1) % 3).click()),
      type: await timed(7, round => type("#selector", rule.replace("0", round + 1))),
      width: await timed(4, round => type("#width", 1200 + round)),
      noWidth: await timed(3, () => type("#width", ""), () => type("#width", 1200)),
    };

    if (all(".property").length === 0) failures.push(`${name}: nothing is shown`);
    for (const [action, limit] of Object.entries(limits)) {
      if (seen[name][action] > limit) failures.push(`${name}: ${action} took ${seen[name][action]} ms`);
    }
  }
}

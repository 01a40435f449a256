// Markup that changes shape on a live page: <noscript>, stray parts of tables and shadow roots.
import { noscriptPage, shadowHosts, shadowPage, strayMarks, strayParts, tableParts } from "../cases.js";
import { livePage } from "../live_page.js";
import { all } from "../page.js";
import { failures } from "../report.js";
import { compare, setMarkup } from "../verdicts.js";

// A part is lost for want of a table if it isn't on the page, but would be with a <table> before it.
async function checkLostParts(tags) {
  const isLost = (tag, at) => {
    const isKept = lead => livePage(tags.with(at, lead + tag.replace(">", " id=it>")).join("")).getElementById("it");
    return tableParts.includes(tag) && !isKept("") && isKept("<table>");
  };
  const wanted = [...new Set(tags.filter(isLost))];
  await setMarkup(tags.join(""));
  const named = all(".notice").flatMap(notice => notice.textContent.match(/<(?!table)\w+>/g));
  if (`${named}` !== `${wanted}`) failures.push(`${tags.join("")}\n  names ${named}\n  wants ${wanted}`);
}

export async function run() {
  for (let round = 0; round < 400; round += 1) await compare(noscriptPage(), [{ text: ":empty" }]);
  for (let round = 0; round < 200; round += 1) await checkLostParts(strayParts());
  for (let round = 0; round < 300; round += 1) await setMarkup(shadowPage());
  for (const text of [...shadowHosts, ...strayMarks]) await setMarkup(text);
}

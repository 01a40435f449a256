// The winners of generated sheets with no width, and the longhands of every shorthand.
import { livePage } from "../live_page.js";
import { all, paste, type } from "../page.js";
import { count, expectAtLeast, failures } from "../report.js";
import { checkSheet } from "../winners.js";

// Followed by the longhands that the browser expands it to, a name has to lose each, and win nothing.
async function checkShorthands() {
  await paste("<a>");
  all(".element").at(-1).click();
  const { style } = livePage("<a>").body;
  const names = [];
  for (const key in style) names.push(key.replace(/^webkit/, "Webkit").replace(/[A-Z]/g, "-$&").toLowerCase());
  for (const name of names) {
    style.cssText = `${name}: inherit`;
    const longhands = [...style];
    if (longhands.length === 0 || longhands[0] === name) continue;
    await type("#sheet", `a { ${name}: inherit; ${longhands.map(it => `${it}: unset`).join("; ")} }`);
    const [winners, losers] = ["winner", "loser"].map(role => all(`[data-role=${role}] .declaration`));
    if (winners.length !== longhands.length || losers.length !== longhands.length) {
      failures.push(`${name} isn't taken to set just ${longhands}`);
    }
    count("shorthands");
  }
}

export async function run() {
  await type("#selector", "");
  for (let round = 0; round < 300; round += 1) await checkSheet(round % 2 === 1);
  await checkShorthands();
  expectAtLeast({ winners: 300, undecided: 150, shorthands: 200 });
}

// The winners of generated sheets, and the answers to media queries, at a given width.
import { oneOf } from "../chance.js";
import { type } from "../page.js";
import { checkQueries } from "../queries.js";
import { expectAtLeast } from "../report.js";
import { checkSheet, stage, useWidth } from "../winners.js";

export async function run() {
  await type("#selector", "");
  for (let round = 0; round < 150; round += 1) {
    await useWidth(oneOf([599, 600, 601]));
    await checkSheet(round % 3 === 2);
  }

  expectAtLeast({ ruledOut: 75 });
  await checkQueries(stage);
}

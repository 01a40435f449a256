#!/usr/bin/env node
// Checks that a reload keeps the work that's on the screen, however the tab came to show it.
import { runInChromium } from "./support/chromium.mjs";
import { attachTab } from "./support/tab.mjs";

await runInChromium("/other.html", async ({ origin, pipes }) => {
  const tab = await attachTab(pipes);
  const failures = [];
  const shown = () => tab.run(() => ["#selector", "#sheet"].map(id => document.querySelector(id).value).join(" | "));
  const type = (query, text) => tab.run(async (id, value) => {
    Object.assign(document.querySelector(id), { value }).dispatchEvent(new InputEvent("input", { bubbles: true }));
    await scheduler.postTask(() => {});
  }, query, text);
  const openLink = selector => tab.visit(`${origin}/#work=${btoa(JSON.stringify({ selector, rival: "", markup: "" }))}`);

  async function expectShown(wanted, when) {
    const found = await shown();
    if (found !== wanted) failures.push(`${when}\n  shows ${found}\n  wants ${wanted}`);
  }

  await tab.visit(`${origin}/`);
  await type("#selector", ".mine");
  await type("#sheet", ".mine{top:0}");
  await tab.visit(`${origin}/other.html`);
  await openLink(".other");
  await expectShown(".other | ", "The link");
  await tab.go(-1);
  await tab.go(-1);
  await expectShown(".mine | .mine{top:0}", "Going back twice");
  await tab.reload();
  await expectShown(".mine | .mine{top:0}", "A reload after going back twice");

  return { failures };
});

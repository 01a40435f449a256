#!/usr/bin/env node
// Checks that a reload keeps the work that's on the screen, however the tab came to show it.
import { oneOf, several } from "./support/chance.js";
import { runInChromium } from "./support/chromium.mjs";
import { attachTab } from "./support/tab.mjs";

await runInChromium("/other.html", async ({ origin, pipes }) => {
  const tab = await attachTab(pipes);
  const failures = [];
  const shown = () => tab.run(() => ["#selector", "#sheet"].map(id => document.querySelector(id).value).join(" | "));
  const type = (query, text) => tab.run(async (id, value) => {
    Object.assign(document.querySelector(id), { value }).dispatchEvent(new InputEvent("input", { bubbles: true }));
    await scheduler.postTask(() => {});
  }, query, text);
  const openLink = selector => tab.visit(`${origin}/#work=${btoa(JSON.stringify({ selector, rival: "", markup: "" }))}`);

  async function expectShown(wanted, when) {
    const found = await shown();
    if (found !== wanted) failures.push(`${when}\n  shows ${found}\n  wants ${wanted}`);
  }

  await tab.visit(`${origin}/`);
  await type("#selector", ".mine");
  await type("#sheet", ".mine{top:0}");
  await tab.visit(`${origin}/other.html`);
  await openLink(".other");
  await expectShown(".other | ", "The link");
  await tab.go(-1);
  await tab.go(-1);
  await expectShown(".mine | .mine{top:0}", "Going back twice");
  await tab.reload();
  await expectShown(".mine | .mine{top:0}", "A reload after going back twice");

  let count = 0;
  const isOnThePage = () => tab.run(() => location.pathname === "/");
  const steps = {
    type: async () => (await isOnThePage()) && type(oneOf(["#selector", "#sheet"]), `.typed-${(count += 1)}`),
    link: () => openLink(`.linked-${(count += 1)}`),
    leave: () => tab.visit(`${origin}/other.html`),
    leaveTheSite: () => tab.visit(`${origin.replace("127.0.0.1", "localhost")}/other.html`),
    open: () => tab.visit(`${origin}/?${(count += 1)}`),
    back: () => tab.go(-1),
    forward: () => tab.go(1),
  };

  // Each outing goes somewhere new, and then wanders through the history.
  let reloads = 0;
  for (let round = 0; round < 30; round += 1) {
    const outing = [
      ...several(2, 4, () => oneOf(["type", "link", "link", "leave", "leaveTheSite", "open"])),
      ...several(1, 3, () => oneOf(["back", "back", "back", "forward"])),
    ];
    for (const name of outing) await steps[name]();
    if (!(await isOnThePage())) continue;
    const before = await shown();
    await tab.reload();
    await expectShown(before, `A reload after ${outing.join(", ")}`);
    reloads += 1;
  }

  if (reloads < 15) failures.push(`Only ${reloads} reloads were tried.`);
  return { summary: `${reloads} reloads`, failures };
});

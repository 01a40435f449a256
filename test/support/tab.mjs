// Drives Chromium's own tab, since a frame has no back/forward cache.
import { setTimeout as sleep } from "node:timers/promises";

export async function attachTab([commands, replies]) {
  const waiting = new Map();
  let unread = "";
  let count = 0;
  let sessionId;
  replies.setEncoding("utf8").on("data", text => {
    const messages = (unread + text).split("\0");
    unread = messages.pop();
    for (const message of messages.map(it => JSON.parse(it))) waiting.get(message.id)?.(message);
  });

  // Gives nothing if the command fails, as it can between two pages.
  async function send(method, params = {}) {
    const id = (count += 1);
    commands.write(`${JSON.stringify({ id, method, params, sessionId })}\0`);
    return (await new Promise(resolve => waiting.set(id, resolve))).result;
  }

  async function until(find) {
    for (let found; ; await sleep(20)) if ((found = await find())) return found;
  }

  const { targetId } = await until(async () => (await send("Target.getTargets")).targetInfos.find(it => it.type === "page"));
  ({ sessionId } = await send("Target.attachToTarget", { targetId, flatten: true }));

  async function run(action, ...inputs) {
    const expression = `(${action})(...${JSON.stringify(inputs)})`;
    return (await send("Runtime.evaluate", { expression, awaitPromise: true, returnByValue: true }))?.result.value;
  }

  // A page may stay or come back from the cache, so it's marked until it's arrived at again.
  async function navigate(method, params) {
    await run(() => {
      window.hasLeft = true;
      for (const name of ["pageshow", "popstate"]) {
        addEventListener(name, () => setTimeout(() => (window.hasLeft = false)), { once: true });
      }
    });
    await send(method, params);
    await until(() => run(() => !window.hasLeft && document.readyState === "complete" &&
      (location.pathname !== "/" || (document.querySelector("#selector") !== null && !location.hash))));
  }

  await until(() => run(() => location.protocol === "http:" && document.readyState === "complete"));
  return {
    run,
    visit: url => navigate("Page.navigate", { url }),
    reload: () => navigate("Page.reload"),

    // Goes back for -1 and forward for 1, if there's anywhere to go.
    async go(by) {
      const { currentIndex, entries } = await until(() => send("Page.getNavigationHistory"));
      const entry = entries[currentIndex + by];
      if (entry) await navigate("Page.navigateToHistoryEntry", { entryId: entry.id });
    },
  };
}

// Runs the suite that the address names, once the page has loaded, and posts its report.
import { all, pause } from "./page.js";
import { failures, seen } from "./report.js";

try {
  const suite = await import(`./suites/${location.hash.slice(1)}.js`);
  while (all(".element").length === 0) await pause();
  await suite.run();
} catch (error) {
  failures.push(error.stack);
}

const body = JSON.stringify({ summary: JSON.stringify(seen), failures: failures.slice(0, 10) });
await fetch("/report", { method: "POST", body });

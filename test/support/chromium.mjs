// Serves the built page, starts Chromium on it, and exits with the result of one script's checks.
import { spawn, spawnSync } from "node:child_process";
import { existsSync, mkdtempSync, readFileSync, rmSync, writeFileSync } from "node:fs";
import { createServer } from "node:http";
import { tmpdir } from "node:os";
import { extname, join } from "node:path";
import { once } from "node:events";
import { json } from "node:stream/consumers";

const { CHROME_PATH, SITE, SKIP_FILE } = process.env;
const types = { ".html": "text/html", ".js": "text/javascript", ".css": "text/css" };
const harness = `<!doctype html><meta charset="utf-8">
  <iframe src="/" width="1280" height="2000"></iframe>
  <script type="module" src="/support/harness.js"></script>`;

// Runs one of the files in suites/ beside the page, and exits with its result.
export function runSuite(suite) {
  return runInChromium(`/harness.html#${suite}`, ({ posted }) => posted);
}

// Opens the path `start`, and exits with the report that `test` gives. That gets the site's origin, a promise
// of what's posted to /report, and the pipes of the DevTools protocol.
export async function runInChromium(start, test) {
  const chromium = [CHROME_PATH, "chromium", "chromium-browser", "google-chrome"]
    .find(name => name && spawnSync(name, ["--version"]).status === 0);
  if (!chromium) {
    writeFileSync(SKIP_FILE, "Chromium wasn't found.");
    process.exit(0);
  }

  const [report, post] = [Promise.withResolvers(), Promise.withResolvers()];
  const server = createServer(async (request, response) => {
    const [asked] = request.url.split("?");
    const path = asked === "/" ? "/index.html" : asked;
    if (path === "/report") post.resolve(await json(request));
    response.setHeader("content-type", types[extname(path)] ?? "text/plain");
    if (path === "/harness.html") return response.end(harness);
    if (path === "/other.html") return response.end("<!doctype html>Another page");

    const file = join(path.startsWith("/support/") ? "test" : SITE, path);
    if (existsSync(file)) response.end(readFileSync(file));
    else response.writeHead(404).end();
  }).listen(0, "127.0.0.1");
  await once(server, "listening");
  const origin = `http://127.0.0.1:${server.address().port}`;

  // Chromium can't start its sandbox as root, and it only loads this project's own files.
  const profile = mkdtempSync(join(tmpdir(), "selector-"));
  const browser = spawn(chromium, [
    "--headless",
    ...(process.getuid?.() === 0 ? ["--no-sandbox"] : []),
    `--user-data-dir=${profile}`,
    "--remote-debugging-pipe",
    origin + start,
  ], { stdio: ["ignore", "ignore", "pipe", "pipe", "pipe"] });

  // Its helpers can go on writing to the profile after it exits. The pipe only closes when they've
  // gone.
  browser.stderr.resume();
  const exited = once(browser, "close");
  exited.then(() => report.resolve({ failures: ["Chromium stopped early."] }));
  setTimeout(() => report.resolve({ failures: ["No report came in time."] }), 240_000);
  test({ origin, posted: post.promise, pipes: browser.stdio.slice(3) })
    .then(report.resolve, error => report.resolve({ failures: [error.stack] }));
  browser.stdio[4].resume();

  const { summary = "", failures } = await report.promise;
  browser.kill();
  await exited;
  rmSync(profile, { recursive: true, force: true, maxRetries: 10 });
  console.log([summary, ...failures].join("\n"));
  process.exit(failures.length === 0 ? 0 : 1);
}

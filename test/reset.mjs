#!/usr/bin/env node
// Runs the checks in reset/ on the built page, in Chromium. A page test can't, since it has no way
// to wipe a canvas, or to reach the ones that aren't in the page.
import { spawn } from "node:child_process";
import { once } from "node:events";
import fs from "node:fs";
import http from "node:http";
import os from "node:os";
import path from "node:path";

const types = { ".html": "text/html", ".js": "text/javascript", ".css": "text/css" };
const server = http.createServer((request, response) => {
  const name = request.url.split("?")[0].replace(/\/$/, "/index.html");
  fs.readFile(path.join(process.env.SITE, name), (error, body) => {
    response.writeHead(error ? 404 : 200, { "content-type": types[path.extname(name)] ?? "" });
    response.end(body);
  });
});
await once(server.listen(0, "127.0.0.1"), "listening");

// Chromium refuses to start as root with its sandbox on, and a container runs this as root. It loads
// only this project's page, from the loopback address, in a profile that's thrown away.
console.error(
  "Chromium's sandbox is off, since it can't start as root, as in a container. " +
    "It loads only this project's page.",
);

const profile = fs.mkdtempSync(path.join(os.tmpdir(), "ducklings-"));
const chromium = spawn(
  process.env.CHROME_PATH ?? process.env.CHROME ?? "chromium",
  ["--headless", "--no-sandbox", "--remote-debugging-pipe", `--user-data-dir=${profile}`],
  { stdio: ["ignore", "ignore", "ignore", "pipe", "pipe"], timeout: 600_000 },
);

// The DevTools protocol, in which a zero byte ends each message.
const awaited = new Map();
let unread = "";
let lastId = 0;
chromium.stdio[4].setEncoding("utf8").on("data", (text) => {
  const messages = (unread + text).split("\0");
  unread = messages.pop();
  for (const reply of messages.map((json) => JSON.parse(json))) {
    awaited.get(reply.id ?? reply.method)?.(reply);
  }
});
chromium.on("exit", () => server.close());

const next = (key) => new Promise((resolve) => awaited.set(key, resolve));

async function send(method, params, sessionId) {
  chromium.stdio[3].write(JSON.stringify({ id: ++lastId, method, params, sessionId }) + "\0");
  const { result, error } = await next(lastId);
  if (error ?? result.exceptionDetails) throw Error(JSON.stringify(error ?? result));
  return result;
}

// Opens the game with nothing saved, and returns what `film` in reset/page.js makes of it.
async function film(scene, plan) {
  const { browserContextId } = await send("Target.createBrowserContext");
  const { targetId } = await send("Target.createTarget", { url: "about:blank", browserContextId });
  const { sessionId } = await send("Target.attachToTarget", { targetId, flatten: true });
  const source = fs.readFileSync(new URL("reset/page.js", import.meta.url), "utf8");
  await send("Page.enable", {}, sessionId);
  await send("Page.addScriptToEvaluateOnNewDocument", { source }, sessionId);
  const loaded = next("Page.loadEventFired");
  const url = `http://127.0.0.1:${server.address().port}/?seed=1`;
  await send("Page.navigate", { url }, sessionId);
  await loaded;
  const expression = `film(${JSON.stringify(scene)}, ${JSON.stringify(plan)})`;
  const options = { expression, awaitPromise: true, returnByValue: true };
  const { result } = await send("Runtime.evaluate", options, sessionId);
  await send("Target.disposeBrowserContext", { browserContextId });
  return result.value;
}

try {
  const { check } = await import("./reset/checks.mjs");
  const faults = await check(film);
  for (const fault of faults) console.log(fault);
  process.exitCode = faults.length > 0 ? 1 : 0;
} finally {
  send("Browser.close");
  await once(chromium, "exit");
  fs.rmSync(profile, { recursive: true, force: true, maxRetries: 10 });
}

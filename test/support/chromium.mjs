// Serves the built site to a Chromium of its own, for what a test tab can't do.
import assert from "node:assert/strict";
import { spawn } from "node:child_process";
import { once } from "node:events";
import fs from "node:fs";
import http from "node:http";
import os from "node:os";
import path from "node:path";
import { setTimeout as sleep } from "node:timers/promises";

const { SITE, CHROME, CHROME_PATH, STET_NO_BROWSER_SANDBOX } = process.env;
const types = { ".html": "text/html", ".js": "text/javascript", ".css": "text/css" };
const profile = fs.mkdtempSync(path.join(os.tmpdir(), "gallery-"));
export let chromium;

export function crash() {
  const isRunning = chromium?.pid && chromium.exitCode === null && chromium.signalCode === null;
  if (isRunning) process.kill(-chromium.pid, "SIGKILL");
}

process.on("exit", () => {
  crash();
  fs.rmSync(profile, { recursive: true, force: true, maxRetries: 10 });
});
setTimeout(() => assert.fail("the browser stopped answering"), 120_000);

const server = http.createServer((request, response) => {
  const file = path.join(SITE, request.url === "/" ? "index.html" : request.url);
  if (!fs.existsSync(file)) return response.writeHead(404).end();
  response.setHeader("content-type", types[path.extname(file)] ?? "text/plain");
  response.end(fs.readFileSync(file));
});
await once(server.listen(0, "127.0.0.1"), "listening");
const url = `http://127.0.0.1:${server.address().port}/`;

// Starts the browser on the gallery, and gives a function that runs an expression there.
export async function openGallery() {
  const flags = ["--headless", "--window-size=1280,900", "--remote-debugging-pipe", `--user-data-dir=${profile}`];
  if (STET_NO_BROWSER_SANDBOX) flags.push("--no-sandbox");
  chromium = spawn(CHROME ?? CHROME_PATH ?? "chromium", flags, {
    detached: true,
    stdio: ["ignore", "ignore", "inherit", "pipe", "pipe"],
  });
  chromium.on("exit", (_, signal) => assert.equal(signal, "SIGKILL", "the browser ended early"));

  const [requests, replies] = chromium.stdio.slice(3);
  const waiting = [];
  let unread = "";
  for (const pipe of [requests, replies]) pipe.on("error", () => {}); // A crash breaks them.
  replies.setEncoding("utf8").on("data", (text) => {
    const messages = (unread + text).split("\0");
    unread = messages.pop();
    for (const { id, result } of messages.map((it) => JSON.parse(it))) waiting[id]?.(result);
  });
  const send = (method, params, sessionId) =>
    new Promise((resolve) => {
      const id = waiting.push(resolve) - 1;
      requests.write(`${JSON.stringify({ id, method, params, sessionId })}\0`);
    });

  const { targetId } = await send("Target.createTarget", { url });
  const { sessionId } = await send("Target.attachToTarget", { targetId, flatten: true });
  return async (expression) =>
    (await send("Runtime.evaluate", { expression, returnByValue: true }, sessionId))?.result.value;
}

// Waits for an expression to have a value.
export async function expectValue(run, expression, expected) {
  for (let tries = 0; tries < 200 && (await run(expression)) !== expected; tries++) await sleep(100);
  assert.equal(await run(expression), expected);
}

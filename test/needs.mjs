#!/usr/bin/env node
// Opens the built site in browsers that can't run it, which a page test can't do, and reads what a
// screen reader would.
import assert from "node:assert/strict";
import { spawn } from "node:child_process";
import { once } from "node:events";
import { mkdtempSync, readFileSync, rmSync } from "node:fs";
import { createServer } from "node:http";
import { tmpdir } from "node:os";
import { extname, join } from "node:path";
import { setTimeout as sleep } from "node:timers/promises";

const sentence = "This game needs a browser with scripts and WebAssembly turned on.";
const types = { ".html": "text/html", ".js": "text/javascript", ".wasm": "application/wasm" };

const server = createServer((request, response) => {
  const path = new URL(request.url, "http://site").pathname.replace(/\/$/, "/index.html");
  try {
    const body = readFileSync(join(process.env.SITE, path));
    response.writeHead(200, { "content-type": types[extname(path)] ?? "text/plain" }).end(body);
  } catch {
    response.writeHead(404).end();
  }
}).listen(0, "127.0.0.1");
await once(server, "listening");

const profile = mkdtempSync(join(tmpdir(), "needs-"));
const chromium = spawn(
  process.env.CHROME_PATH || process.env.CHROME || "chromium",
  ["--headless", "--no-sandbox", "--remote-debugging-pipe", `--user-data-dir=${profile}`],
  { stdio: ["ignore", "ignore", "ignore", "pipe", "pipe"], timeout: 300_000 },
);

// Chromium's messages are JSON, each ended by a zero byte.
const waiting = [];
let unread = "";
chromium.stdio[4].setEncoding("utf8").on("data", (data) => {
  const messages = (unread + data).split("\0");
  unread = messages.pop();
  for (const message of messages.map((text) => JSON.parse(text))) waiting[message.id]?.(message);
});
chromium.on("exit", () => waiting.forEach((answer) => answer({ error: "Chromium has gone" })));

async function call(method, params, sessionId) {
  const { result, error } = await new Promise((answer) => {
    const id = waiting.push(answer) - 1;
    chromium.stdio[3].write(JSON.stringify({ id, method, params, sessionId }) + "\0");
  });
  assert.equal(error, undefined);
  return result;
}

// Opens island 7 after some calls that set up the tab, and returns its words once `isReady` for them.
async function wordsOf(setUp, isReady) {
  const { targetId } = await call("Target.createTarget", { url: "about:blank" });
  const { sessionId } = await call("Target.attachToTarget", { targetId, flatten: true });
  const url = `http://127.0.0.1:${server.address().port}/?island=7`;
  for (const [method, params] of [["Page.enable"], ...setUp, ["Page.navigate", { url }]]) {
    await call(method, params, sessionId);
  }

  let words = [];
  for (let tries = 0; tries < 120 && !isReady(words, tries); tries++) {
    await sleep(500);
    const { nodes } = await call("Accessibility.getFullAXTree", {}, sessionId);
    words = nodes.filter((node) => node.role?.value == "StaticText").map((node) => node.name.value);
  }

  await call("Target.closeTarget", { targetId });
  return words;
}

const runFirst = (source) => [["Page.addScriptToEvaluateOnNewDocument", { source }]];
const hasAny = (words) => words.length > 0;

try {
  for (const lack of [
    [["Emulation.setScriptExecutionDisabled", { value: true }]],
    runFirst("delete window.WebAssembly"),
    runFirst("for (const name of Object.getOwnPropertyNames(WebAssembly)) WebAssembly[name] = null"),
  ]) {
    assert.deepEqual(await wordsOf(lack, hasAny), [sentence]);
  }

  // A browser that can run the game isn't told otherwise, even while the download is held up.
  const slowly = [["Fetch.enable", { patterns: [{ urlPattern: "*.js" }] }]];
  assert.deepEqual(await wordsOf(slowly, (_, tries) => tries == 4), []);

  const help = await wordsOf([], (words) => words.includes("Set out"));
  assert.ok(help.includes("Set out") && !help.includes(sentence));
} finally {
  const closed = once(chromium, "close");
  chromium.kill();
  await closed;
  server.close();
  rmSync(profile, { recursive: true, force: true, maxRetries: 10 });
}

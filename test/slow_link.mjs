#!/usr/bin/env node
// Drives the built server in Chromium, on a link of 4 Mbit/s, for an owner who has 12 photos of
// 4 MB. A scene can't tell what a page downloads, or how long that takes.
import assert from "node:assert/strict";
import { spawn } from "node:child_process";
import { randomBytes, randomUUID } from "node:crypto";
import { once } from "node:events";
import { writeFileSync } from "node:fs";
import { setTimeout as sleep } from "node:timers/promises";

const { PROGRAM, URL: SITE, SKIP_FILE, CHROME_PATH = "chromium" } = process.env;
const LOGIN = { email: "ana@example.com", password: "a-long-password" };
const BYTES_A_SECOND = 500_000;
const JPEG = Buffer.from([0xff, 0xd8, 0xff, 0xe0]);
const PHOTOS = Array.from({ length: 12 }, () => Buffer.concat([JPEG, randomBytes(4_000_000)]));

async function within(seconds, what, isDone) {
  const deadline = Date.now() + seconds * 1000;
  while (!(await isDone().catch(() => false))) {
    assert(Date.now() < deadline, `${what} took over ${seconds} s.`);
    await sleep(20);
  }
}

// ## The server

let cookie = "";

async function post(path, body, headers = {}) {
  headers = { ...headers, cookie, "idempotency-key": randomUUID() };
  const reply = await fetch(`${SITE}/_calls/${path}`, { method: "POST", body, headers });
  assert(reply.ok, `${path} gave ${reply.status}.`);
  cookie = reply.headers.get("set-cookie")?.split(";")[0] ?? cookie;
  return reply.json();
}

const call = (path, args) => post(path, JSON.stringify(args), { "content-type": "application/json" });

async function addOwnerWithPhotos() {
  const details = { name: "Ada Finch", property: "Mill House" };
  const id = await call("owners/add", { details, day: "2020-02-01" });
  await call("entries/add_complaint", { id, day: "2020-02-02", text: "Scratched floor" });
  for (const [index, photo] of PHOTOS.entries()) {
    const form = new FormData();
    form.append("arguments", JSON.stringify({ id, number: 1, upload: 1 }));
    form.append("upload", new Blob([photo]), `floor-${index}.jpg`);
    await post("attachments/add", form);
  }
  return id;
}

// ## The browser

// Speaks the DevTools protocol to one tab. `requested` has each address that the tab has asked for.
async function openTab(chromium) {
  const [waiting, requested] = [new Map(), []];
  let unread = "", sessionId;
  chromium.stdio[4].setEncoding("utf8").on("data", (text) => {
    const messages = (unread + text).split("\0");
    unread = messages.pop();
    for (const message of messages.map((it) => JSON.parse(it))) {
      if (message.method === "Network.requestWillBeSent") requested.push(message.params.request.url);
      waiting.get(message.id)?.(message);
    }
  });

  async function send(method, params = {}) {
    const id = waiting.size + 1;
    chromium.stdio[3].write(JSON.stringify({ id, method, params, sessionId }) + "\0");
    const { result, error } = await new Promise((resolve) => waiting.set(id, resolve));
    assert.ifError(error);
    return result;
  }

  const read = async (expression) =>
    (await send("Runtime.evaluate", { expression, returnByValue: true })).result.value;

  async function click(label) {
    const found = `[...document.querySelectorAll("a, button")].find(it => it.innerText.trim() === "${label}")`;
    assert(await read(`(${found}.click(), true)`), `There's no "${label}".`);
  }

  const { targetId } = await send("Target.createTarget", { url: "about:blank" });
  ({ sessionId } = await send("Target.attachToTarget", { targetId, flatten: true }));
  await send("Network.enable");
  return { send, read, click, requested };
}

// ## The checks

async function check(tab) {
  await call("account/sign_in", LOGIN);
  const id = await addOwnerWithPhotos();
  const [name, value] = cookie.split("=");
  await tab.send("Network.setCookie", { name, value, url: SITE });
  await tab.send("Network.emulateNetworkConditions", {
    offline: false, latency: 50, downloadThroughput: BYTES_A_SECOND, uploadThroughput: BYTES_A_SECOND,
  });

  async function visit(path) {
    const before = tab.requested.length;
    await tab.send("Page.navigate", { url: SITE + path });
    const isFollowing = async () => tab.requested.slice(before).some((url) => url.endsWith("/live"));
    await within(60, `Opening ${path}`, isFollowing);
  }

  await visit(`/owners/${id}`);
  const links = await tab.read(`[...document.querySelectorAll(".file a")].map(it => it.href)`);
  await tab.click("Log a complaint");
  await within(3, "The form's date", () => tab.read(`document.querySelector("[name=day]").value`));
  await tab.send("Input.insertText", { text: "Bent gate" });
  await tab.click("Save complaint");
  await within(3, "The save", () => tab.read(`document.querySelectorAll(".timeline > li").length === 3`));
  await tab.click("Owners");
  await within(3, "The link", () => tab.read(`location.pathname === "/" && !!document.querySelector("tbody a")`));

  // No screen fetches a file until it's opened, even one that's far down the page.
  await tab.send("Emulation.setDeviceMetricsOverride", { width: 400, height: 4000, deviceScaleFactor: 1, mobile: true });
  const screens = ["", "/form", "/statement"].map((end) => `/owners/${id}${end}`);
  for (const path of [...screens, "/complaints", "/releases", "/accounts"]) await visit(path);
  assert.deepEqual(tab.requested.filter((url) => url.includes("/files/")), []);

  assert.equal(links.length, PHOTOS.length);
  for (const [index, link] of links.entries()) {
    const opened = await fetch(link, { headers: { cookie } });
    assert(PHOTOS[index].equals(Buffer.from(await opened.arrayBuffer())), `Photo ${index} has changed.`);
  }
}

// Chromium's sandbox doesn't start as root, and this only opens our own page.
const flags = ["--headless", "--no-sandbox", "--remote-debugging-pipe", "--user-data-dir=profile", "--no-proxy-server"];
const chromium = spawn(CHROME_PATH, flags, { stdio: ["ignore", "ignore", "ignore", "pipe", "pipe"], timeout: 300_000 });
await once(chromium, "spawn").catch(() => {
  writeFileSync(SKIP_FILE, "Chromium isn't installed.");
  process.exit(0);
});

const settings = { ADMIN_EMAIL: LOGIN.email, ADMIN_PASSWORD: LOGIN.password };
const server = spawn(PROGRAM, { env: { ...process.env, ...settings }, stdio: "ignore", timeout: 300_000 });
process.on("exit", () => [server, chromium].forEach((child) => child.kill()));
await within(60, "Starting the server", async () => (await fetch(`${SITE}/healthz`)).ok);
await check(await openTab(chromium));
process.exit(0);

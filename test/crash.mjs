#!/usr/bin/env node
// A new contest outlasts a crash of the browser. A test tab can't be killed, so this runs the built
// site in a Chromium of its own.
import { once } from "node:events";
import { setTimeout as sleep } from "node:timers/promises";
import { chromium, crash, expectValue, openGallery } from "./support/chromium.mjs";

const expectTitle = (run, title) =>
  expectValue(run, `document.querySelector("h2")?.textContent`, title);

const before = await openGallery();
await expectTitle(before, "The Royal Suitors");
await before(`document.querySelector(".masthead .primary").click()`);
await expectTitle(before, "Untitled contest");

// Chromium holds ordinary saves in memory for at least five seconds.
await sleep(3000);
const ended = once(chromium, "exit");
crash();
await ended;

await expectTitle(await openGallery(), "Untitled contest");
process.exit(0);

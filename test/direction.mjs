#!/usr/bin/env node
// Names in any script read in their own direction, and leave what's around them in order. A test
// tab can't tell where a letter is, so this measures them in the built site.
import assert from "node:assert/strict";
import { expectValue, openGallery } from "./support/chromium.mjs";

const run = await openGallery();
await expectValue(run, `document.querySelector("h2")?.textContent`, "The Royal Suitors");

// These two run in the page. A piece is one of the names, or any other character that shows.
function piecesOf(element, names) {
  const pieces = [];
  const walker = document.createTreeWalker(element, NodeFilter.SHOW_TEXT);
  for (let node; (node = walker.nextNode()); ) {
    const boxesOf = (from, to) => {
      const range = new Range();
      range.setStart(node, from);
      range.setEnd(node, to);
      return [...range.getClientRects()].filter((box) => box.width > 0);
    };
    for (let at = 0; at < node.length; ) {
      const name = names.find((it) => node.data.startsWith(it, at));
      const text = name ?? node.data[at];
      const end = at + text.length;
      const [first, last] = [boxesOf(at, at + 1)[0], boxesOf(end - 1, end)[0]];
      if (first && last && text.trim()) pieces.push({ text, first, last });
      at = end;
    }
  }
  return pieces;
}

function leftToRight(selector, names) {
  const pieces = piecesOf(document.querySelector(selector), names);
  const line = (piece) => Math.round((piece.first.bottom - pieces[0].first.bottom) / 20);
  pieces.sort((a, b) => line(a) - line(b) || a.first.x - b.first.x);
  return pieces.map(({ text }) => (names.includes(text) ? "ABC"[names.indexOf(text)] : text)).join("");
}

await run([piecesOf, leftToRight].join("\n"));
const call = (name, ...values) => run(`${name}(...${JSON.stringify(values)})`);

async function click(selector, text = "") {
  const all = `[...document.querySelectorAll(${JSON.stringify(selector)})]`;
  const found = `${all}.find((it) => it.textContent.includes(${JSON.stringify(text)}))`;
  await expectValue(run, `${found} !== undefined`, true);
  await run(`${found}.click()`);
}

const shows = (selector) => expectValue(run, `!!document.querySelector("${selector}")`, true);

const suitors = [
  ["Lady Quill", 10, 4, 3], ["Prince Florian", 3, 10, 3], ["Baron Bullion", 3, 2, 10],
  ["Dame Prudence", 7, 6, 6], ["Captain Dash", 8, 8, 2], ["Contessa Luxe", 2, 8, 8],
  ["Raja Riddle", 8, 1, 8], ["Sir Middling", 4, 6, 6], ["Lord Dreary", 5, 3, 2],
];
const colors = "amethyst sapphire amber ruby emerald rose turquoise tangerine lime".split(" ");

async function openContest(title, qualities, cast, friends) {
  const contestants = cast.map(([name, ...marks], i) => ({ glass: colors[i], name, likeness: i, marks }));
  const show = { title, subject: "people", qualities, contestants, friends };
  const link = Buffer.from(JSON.stringify({ show, at: { parts: [1, 1, 1] } })).toString("base64url");
  await run(`location.hash = "${link}"`);
  await expectValue(run, "location.hash", "");
  await shows(".wall");
}

for (const qualities of [["ذكاء", "جمال", "ثروة"], ["שכל", "יופי", "ממון"]]) {
  await openContest("Suitors", qualities, suitors, [{ name: "Ann", at: { parts: [7, 2, 1] } }]);
  await click(".sitter", "Sir Middling");
  await shows(".verdict");
  assert.match(await call("leftToRight", ".verdict .aside", qualities), /need7forA,8forBor8forC\.$/);
  await click("[role=tab]", "Friends");
  await shows(".friend");
  assert.match(await call("leftToRight", ".leaning", qualities), /^A70%B20%C10%/);
}

process.exit(0);

#!/usr/bin/env node
// Names in any script read in their own direction, and leave what's around them in order. A test
// tab can't tell where a letter is, so this measures them in the built site.
import assert from "node:assert/strict";
import { expectValue, openGallery } from "./support/chromium.mjs";

const run = await openGallery();
await expectValue(run, `document.querySelector("h2")?.textContent`, "The Royal Suitors");

// These three run in the page. A piece is one of the names, or any other character that shows.
function piecesOf(element, names) {
  const pieces = [];
  const walker = document.createTreeWalker(element, NodeFilter.SHOW_TEXT);
  for (let node; (node = walker.nextNode()); ) {
    const boxesOf = (from, to) => {
      const range = new Range();
      range.setStart(node, from);
      range.setEnd(node, to);
      return [...range.getClientRects()].filter((box) => box.width > 0);
    };
    for (let at = 0; at < node.length; ) {
      const name = names.find((it) => node.data.startsWith(it, at));
      const text = name ?? node.data[at];
      const end = at + text.length;
      const boxes = text.split("").flatMap((_, i) => boxesOf(at + i, at + i + 1));
      const [first, last, parent] = [boxes[0], boxes.at(-1), node.parentElement];
      if (first && text.trim()) pieces.push({ text, first, last, parent });
      at = end;
    }
  }
  return pieces;
}

function leftToRight(selector, names) {
  const pieces = piecesOf(document.querySelector(selector), names);
  const line = (piece) => Math.round((piece.first.bottom - pieces[0].first.bottom) / 20);
  pieces.sort((a, b) => line(a) - line(b) || a.first.x - b.first.x);
  return pieces.map(({ text }) => (names.includes(text) ? "ABC"[names.indexOf(text)] : text)).join("");
}

// Lists all on the page that's out of order, and each name or field that runs the wrong way.
function disorders(names, leftward) {
  const found = [];
  const isLevel = (a, b) => a.top < b.bottom - b.height / 2 && a.bottom > b.top + b.height / 2;
  const pieces = piecesOf(document.body, names);
  pieces.forEach(({ text, first, last, parent }, i) => {
    const isPlain = /^[^\p{Cf}]{2,}$/u.test(text);
    if (isPlain && isLevel(first, last) && last.x < first.x !== leftward.includes(text)) {
      found.push(`${text} runs the wrong way in ${parent.outerHTML}`);
    }
    const previous = pieces[i - 1];
    const line = parent.closest("p, h2, h3, th, td, button, [role^=menuitem], .sign");
    if (previous && line?.contains(previous.parent) && isLevel(previous.last, first)) {
      if (first.x < previous.last.x) found.push(`${text} is out of order in ${line.textContent}`);
    }
  });
  for (const field of document.querySelectorAll("input")) {
    if (field.matches(":dir(rtl)") !== leftward.includes(field.value)) {
      found.push(`${field.value} runs the wrong way in its field`);
    }
  }
  return pieces.some(({ text }) => names.includes(text)) ? found : ["no name shows"];
}

await run([piecesOf, leftToRight, disorders].join("\n"));
const call = (name, ...values) => run(`${name}(...${JSON.stringify(values)})`);

async function click(selector, text = "") {
  const all = `[...document.querySelectorAll(${JSON.stringify(selector)})]`;
  const found = `${all}.find((it) => it.textContent.includes(${JSON.stringify(text)}))`;
  await expectValue(run, `${found} !== undefined`, true);
  await run(`${found}.click()`);
}

const shows = (selector) => expectValue(run, `!!document.querySelector("${selector}")`, true);

const suitors = [
  ["Lady Quill", 10, 4, 3], ["Prince Florian", 3, 10, 3], ["Baron Bullion", 3, 2, 10],
  ["Dame Prudence", 7, 6, 6], ["Captain Dash", 8, 8, 2], ["Contessa Luxe", 2, 8, 8],
  ["Raja Riddle", 8, 1, 8], ["Sir Middling", 4, 6, 6], ["Lord Dreary", 5, 3, 2],
];
const colors = "amethyst sapphire amber ruby emerald rose turquoise tangerine lime".split(" ");

async function openContest(title, qualities, cast, friends) {
  const contestants = cast.map(([name, ...marks], i) => ({ glass: colors[i], name, likeness: i, marks }));
  const show = { title, subject: "people", qualities, contestants, friends };
  const link = Buffer.from(JSON.stringify({ show, at: { parts: [1, 1, 1] } })).toString("base64url");
  await run(`location.hash = "${link}"`);
  await expectValue(run, "location.hash", "");
  await shows(".wall");
}

for (const qualities of [["ذكاء", "جمال", "ثروة"], ["שכל", "יופי", "ממון"]]) {
  await openContest("Suitors", qualities, suitors, [{ name: "Ann", at: { parts: [7, 2, 1] } }]);
  await click(".sitter", "Sir Middling");
  await shows(".verdict");
  assert.match(await call("leftToRight", ".verdict .aside", qualities), /need7forA,8forBor8forC\.$/);
  await click("[role=tab]", "Friends");
  await shows(".friend");
  assert.match(await call("leftToRight", ".leaning", qualities), /^A70%B20%C10%/);
}

// Each kind of name is made for a letter of its own. The last three have direction marks that are
// left open, or close what they didn't open, as pasted text can.
const kinds = [
  { make: (letter) => `ذكاء${letter}!`, isLeftward: true },
  { make: (letter) => `2 שכל${letter}?`, isLeftward: true },
  { make: (letter) => `שכל ${letter} Ann`, isLeftward: true },
  { make: (letter) => `Ann שכל${letter}` },
  { make: (letter) => `x\u202eAnn${letter}` },
  { make: (letter) => `x\u2067Ann${letter}` },
  { make: (letter) => `x\u2069\u202eAnn${letter}` },
];

// These keep the earlier names too, since their titles are still in the menu.
const [names, leftward] = [[], []];
const expectOrder = async () => assert.deepEqual(await call("disorders", names, leftward), []);

for (const { make, isLeftward } of kinds) {
  const made = [..."אבגדהוזחטיכלמנסע"].map(make);
  const [title, ...rest] = made;
  const qualities = rest.splice(0, 3);

  // One contestant is a twin, so that there are ties.
  const cast = suitors.map(([, ...marks], i) => [rest[i], ...(i === 4 ? [7, 6, 6] : marks)]);
  const friends = [[7, 2, 1], [1, 1, 1], [1, 2, 7]].map((parts, i) => ({ name: rest[9 + i], at: { parts } }));

  // A mark that closes nothing needn't be kept in what's shown.
  names.push(...made, ...made.map((name) => name.replace("\u2069", "")));
  if (isLeftward) leftward.push(...made);

  // The first of these gives the title a number in the menu.
  await openContest(title, qualities, cast, []);
  await openContest(title, qualities, cast, friends);
  await expectOrder();
  for (const who of [0, 3, 7, 8]) {
    await click(`#flatter-${who}`);
    await shows(`#flatter-${who}.chosen`);
    await expectOrder();
  }
  for (const [room, part] of [["Scores", ".entrant"], ["Friends", ".friend"], ["Edit", ".easel"]]) {
    await click("[role=tab]", room);
    await shows(part);
    await expectOrder();
  }
  await click("button", "Contests");
  await shows("[role=menu]");
  await expectOrder();
  await click("[role=menuitem]", "Delete this contest");
  await shows("dialog[open]");
  await expectOrder();
  await click("dialog button", "Cancel");
}

process.exit(0);

foreignObject { pointer-events: none }
.sign { display: flex; height: 100%; font-variant-numeric: lining-nums; line-height: 1.1; white-space: nowrap }
.sign.leftward { justify-content: end }

.pin line { stroke: #fff6dd; stroke-width: 2; stroke-linecap: round }
.tag { overflow: hidden; padding-inline: 0.3em; border: 1px solid #fff6dd; border-bottom-width: 0.16em; background: #1a1220; color: var(--cream); font-style: italic; line-height: 1; text-overflow: ellipsis; pointer-events: auto }

.flags { pointer-events: none; filter: drop-shadow(0 1px 1.5px #000) }
.casing, .pole { fill: none; stroke-linecap: round; stroke-linejoin: round }
.casing { stroke: #1a1220; stroke-width: 0.3em }
.pole { stroke: #fff; stroke-width: 0.14em }
.flag {
  display: flex;
  overflow: hidden;
  padding: 0.05em 0.7em 0 0.3em;
  margin-inline: 2px;
  clip-path: polygon(0 0, 100% 0, calc(100% - 0.45em) 50%, 100% 100%, 0 100%);
  background: #fffdf6;
  color: #1a1220;
}
.leftward .flag { padding-inline: 0.7em 0.3em; clip-path: polygon(0 0, 100% 0, 100% 100%, 0 100%, 0.45em 50%) }
.flag b { color: #8a1a2e; white-space: pre }
.flag bdi { overflow: hidden; text-overflow: ellipsis }

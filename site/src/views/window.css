.window { display: block; width: 100%; overflow: visible; user-select: none; touch-action: none; cursor: grab; scroll-margin: 8px }
.window.held { cursor: grabbing }

.stone { fill: #1a1220; stroke: var(--gold); stroke-width: 3; stroke-linejoin: round }
.studs { fill: none; stroke: var(--gold); stroke-width: 5; stroke-linecap: round; stroke-dasharray: 0 14.85 }
.corners { display: grid; grid-auto-flow: column; grid-auto-columns: minmax(0, max-content); justify-content: space-between; align-items: baseline; gap: 12px; line-height: 36px }
.corner { overflow: hidden; padding-inline: 2px; color: var(--cream); font-style: italic; text-overflow: ellipsis; white-space: nowrap }
.corners:has(> .corner:only-of-type) { grid-template-columns: minmax(0, max-content); grid-auto-columns: max-content; justify-content: center }

/* Its width is steady, so that the name beside it doesn't shake during a drag. */
.reading { display: none; min-width: 3em; color: var(--gold); font-size: 30px; font-variant-numeric: lining-nums tabular-nums; font-weight: 400; white-space: nowrap }
.reading + .reading { text-align: end }
@media (max-width: 860px) { .reading { display: block } }

.shard { stroke: #1a1220; stroke-opacity: 0.4; stroke-width: 1.2; stroke-linejoin: round }
.leading { stroke: #1a1220; stroke-width: 5; stroke-linejoin: round }
.seam { fill: none; stroke-linecap: round; stroke-linejoin: round }
.pin line { stroke: #fff6dd; stroke-width: 2; stroke-linecap: round }

foreignObject { pointer-events: none }
.sign { display: flex; height: 100%; font-variant-numeric: lining-nums; line-height: 1.1; white-space: nowrap }
.sign.leftward { justify-content: end }
.tag { overflow: hidden; padding-inline: 0.3em; border: 1px solid #fff6dd; border-bottom-width: 0.16em; background: #1a1220; color: var(--cream); font-style: italic; line-height: 1; text-overflow: ellipsis; pointer-events: auto }

.flags { pointer-events: none; filter: drop-shadow(0 1px 1.5px #000) }
.casing, .pole { fill: none; stroke-linecap: round; stroke-linejoin: round }
.casing { stroke: #1a1220; stroke-width: 0.3em }
.pole { stroke: #fff; stroke-width: 0.14em }
.flag {
  display: flex;
  overflow: hidden;
  padding: 0.05em 0.7em 0 0.3em;
  margin-inline: 2px;
  clip-path: polygon(0 0, 100% 0, calc(100% - 0.45em) 50%, 100% 100%, 0 100%);
  background: #fffdf6;
  color: #1a1220;
}
.leftward .flag { padding-inline: 0.7em 0.3em; clip-path: polygon(0 0, 100% 0, 100% 100%, 0 100%, 0.45em 50%) }
.flag b { color: #8a1a2e; white-space: pre }
.flag bdi { overflow: hidden; text-overflow: ellipsis }

.pane { filter: brightness(0.84); transition: filter 0.25s }
.pane.lit { filter: brightness(1.16) saturate(1.25) }

.ring { pointer-events: none; filter: drop-shadow(0 2px 3px #000c) }
.ring .rim { fill: #ffffff14; stroke: #fff3cf; stroke-width: 4 }
.ring .handle { stroke: #fff3cf; stroke-width: 8; stroke-linecap: round }
.ring .spot { fill: #fff; stroke: #1a1220; stroke-width: 1.2 }

.medallion > circle { fill: none; stroke: #1a1220; stroke-width: 6 }

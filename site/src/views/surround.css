.stone { fill: #1a1220; stroke: var(--gold); stroke-width: 3; stroke-linejoin: round }
.studs { fill: none; stroke: var(--gold); stroke-width: 5; stroke-linecap: round; stroke-dasharray: 0 14.85 }

foreignObject { pointer-events: none }
.corners { display: grid; grid-auto-flow: column; grid-auto-columns: minmax(0, max-content); justify-content: space-between; align-items: baseline; gap: 12px; line-height: 36px }
.corner { overflow: hidden; padding-inline: 2px; color: var(--cream); font-style: italic; text-overflow: ellipsis; white-space: nowrap }
.corners:has(> .corner:only-of-type) { grid-template-columns: minmax(0, max-content); grid-auto-columns: max-content; justify-content: center }

/* Its width is steady, so that the name beside it doesn't shake during a drag. */
.reading { display: none; min-width: 3em; color: var(--gold); font-size: 30px; font-variant-numeric: lining-nums tabular-nums; font-weight: 400; white-space: nowrap }
.reading + .reading { text-align: end }
@media (max-width: 860px) { .reading { display: block } }

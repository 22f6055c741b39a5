.window { display: block; width: 100%; overflow: visible; user-select: none }

.stone { fill: #1a1220; stroke: var(--gold); stroke-width: 3; stroke-linejoin: round }
.studs { fill: none; stroke: var(--gold); stroke-width: 5; stroke-linecap: round; stroke-dasharray: 0 14.85 }
.corner { fill: var(--cream); font: italic 25px var(--font-heading) }

.shard { stroke: #1a1220; stroke-opacity: 0.4; stroke-width: 1.2; stroke-linejoin: round }
.leading { stroke: #1a1220; stroke-width: 5; stroke-linejoin: round }
.seam { fill: none; stroke-linecap: round; stroke-linejoin: round }

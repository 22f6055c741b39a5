.window { display: block; width: 100%; overflow: visible; scroll-margin: 8px }

.ring { pointer-events: none; filter: drop-shadow(0 2px 3px #000c) }
.ring .rim { fill: #ffffff14; stroke: #fff3cf; stroke-width: 4 }
.ring .handle { stroke: #fff3cf; stroke-width: 8; stroke-linecap: round }
.ring .spot { fill: #fff; stroke: #1a1220; stroke-width: 1.2 }

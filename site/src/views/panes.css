.pane { filter: brightness(0.84); transition: filter 0.25s }
.pane.lit { filter: brightness(1.16) saturate(1.25) }

.shard { stroke: #1a1220; stroke-opacity: 0.4; stroke-width: 1.2; stroke-linejoin: round }
.leading { stroke: #1a1220; stroke-width: 5; stroke-linejoin: round }
.seam { fill: none; stroke-linecap: round; stroke-linejoin: round }

.medallion > circle { fill: none; stroke: #1a1220; stroke-width: 6 }

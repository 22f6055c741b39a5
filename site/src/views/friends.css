.friends { display: grid; grid-template-columns: minmax(0, 1fr); gap: 12px; outline: none }
.hint { margin: 0; color: var(--muted-foreground); font-style: italic }
ol { display: grid; grid-template-columns: minmax(0, 1fr); gap: 6px; margin: 0; padding: 0 }

.friend {
  display: grid;
  grid-template-columns: auto minmax(0, 1fr) auto;
  gap: 4px 8px;
  align-items: center;
  margin: 0;
  padding: 8px 10px;
  border-radius: var(--radius);
  background: var(--card);
  font-variant-numeric: lining-nums;
}
.position { color: var(--muted-foreground) }
.name-field { width: 100%; min-width: 0 }
.actions { --gap: 6px; grid-area: 1 / 3 }

.leaning { display: flex; flex-wrap: wrap; grid-column: 2 / -1; gap: 0 14px; margin: 0; color: var(--muted-foreground); font-size: 0.95rem; overflow-wrap: anywhere }
.percent { color: var(--gold); white-space: nowrap }
.favorites { color: var(--cream) }

@media (max-width: 600px) {
  .friend { grid-template-columns: auto minmax(0, 1fr) }
  .actions { grid-area: auto / 2 }
  .row { --gap: 4px }
  .row :global(button) { padding-inline: 8px }
  .choice { flex-basis: 100% }
}

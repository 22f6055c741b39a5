.entrant { display: flex; gap: 10px; align-items: center; white-space: nowrap; cursor: pointer }
.entrant:hover { color: var(--gold) }
.thumbnail { flex: none; overflow: hidden; width: 28px; margin-block: -6px; border-radius: 50% }
strong { color: var(--gold); white-space: nowrap }

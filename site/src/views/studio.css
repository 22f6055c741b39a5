.studio { display: grid; gap: 14px }

.settings { display: grid; grid-template-columns: repeat(3, minmax(0, 1fr)); gap: 8px 10px }
.settings label { gap: 2px }
.settings input, .settings select { width: 100%; min-width: 0 }
.title { grid-column: span 2 }

.easels { display: grid; grid-template-columns: repeat(auto-fill, minmax(220px, 1fr)); gap: 10px; margin: 0; padding: 0; outline: none }

.easel {
  display: grid;
  grid-template-columns: auto minmax(0, 1fr) auto;
  gap: 6px;
  align-items: center;
  margin: 0;
  padding: 8px 10px;
  border-top: 3px solid;
  border-radius: var(--radius);
  background: var(--card);
}
.easel input { width: 100%; min-width: 0 }

.picker { display: block; overflow: hidden; width: 40px; min-width: 0; height: 50px; padding: 0; border: 2px solid var(--gold) }
.picker::after { display: none }

.marks { display: grid; grid-column: 1 / -1; grid-template-columns: fit-content(40%) 1fr 1.2em; gap: 0 8px; align-items: center; font-size: 0.9rem }
.quality { overflow: hidden; text-align: left; text-overflow: ellipsis; white-space: nowrap }
.mark { color: var(--gold); font-variant-numeric: lining-nums; text-align: end }

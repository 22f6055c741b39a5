.sliders { display: grid; grid-template-columns: fit-content(35%) 1fr minmax(4.6rem, auto); gap: 6px 14px; align-items: center; margin: 10px 12px 0 }
.sliders > input { width: 100%; min-width: 0 }
.quality { overflow: hidden; text-align: left; text-overflow: ellipsis; white-space: nowrap }
.weight { color: var(--gold); font-size: 1.15rem; font-variant-numeric: lining-nums tabular-nums; text-align: end; white-space: nowrap }
footer { display: flex; flex-wrap: wrap; grid-column: 1 / -1; align-items: center; justify-content: space-between; gap: 0 12px; font-size: 0.9rem }
.row { --gap: 16px }
label { padding-block: 4px }

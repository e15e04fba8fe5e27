section { justify-content: space-between }
.meals { --bar: var(--good); display: grid; gap: 4px }
.meals.short { --bar: var(--bad) }
.figure, .detail, small, .pantry dt { color: var(--muted-foreground) }
.figure strong { color: var(--bar); font-size: 2.3rem; font-weight: 700; line-height: 1.05 }
.out-of-reach { color: var(--bad); font-weight: 600 }
.detail, .out-of-reach, small { font-size: 0.8rem; line-height: 1.35 }

dl { display: grid; grid-template-columns: 1fr; padding-top: 10px; border-top: 1px solid var(--line) }
dt, dd { margin: 0 }
.utilities { gap: 8px }
.utilities > div { display: grid; grid-template-columns: 1fr auto; gap: 2px }
.utilities dt { display: flex; align-items: center; gap: 6px; color: var(--bar); font-weight: 600 }
.utility-water { --bar: var(--water) }
.utility-gas { --bar: var(--caution) }
.amount { font-weight: 700 }
.level { display: grid; grid-column: 1 / -1; gap: 3px }
.late, .out dd { color: var(--bad) }

.pantry { grid-template-columns: 1fr 1.1fr; gap: 1px 14px; font-size: 0.8rem; white-space: nowrap }
.pantry > div { display: flex; flex-wrap: wrap; align-content: start; gap: 0 4px }
.pantry dd { margin-left: auto }
.awaited { display: grid; gap: 3px }
.awaited:empty { display: none }

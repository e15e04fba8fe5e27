header { display: flex; flex-wrap: wrap; align-items: center; gap: 4px 14px; margin-bottom: 10px }
.prompt { flex: 1 1 16rem; color: var(--muted-foreground) }
.cauldrons { display: grid; grid-template-columns: repeat(6, 1fr); gap: 12px }

article { position: relative; gap: 8px; min-height: 304px; padding: 34px 12px 12px }
article.due { border-color: var(--primary); box-shadow: 0 0 0 1px var(--primary) }
.numeral { position: absolute; top: 8px; left: 14px; font: 700 1.3rem var(--font-heading) }
.badge { position: absolute; top: 10px; right: 10px }
.wet { background: color-mix(in srgb, var(--water) 14%, transparent); color: var(--water) }

.about { display: grid; flex: 1; align-content: start; gap: 3px }
.about p { color: var(--muted-foreground); font-size: 0.82rem; line-height: 1.35 }
h3 { font-size: 1.08rem }
.soaking { --bar: var(--water) }
.ready { --bar: var(--good) }
.near-limit { --bar: var(--bad) }
.about .substitution { color: var(--caution); font-weight: 600 }
.about .too-soon { color: var(--bad); font-weight: 600 }

footer { display: flex; flex-wrap: wrap; gap: 4px }
footer button { flex: 1; padding-inline: 6px; white-space: nowrap }
footer .pour { flex-basis: 100% }
.due .advised { border-color: var(--primary); color: var(--primary-text); font-weight: 700 }

@media (max-width: 1060px) { .cauldrons { grid-template-columns: repeat(3, 1fr) } }

@media (max-width: 560px) {
  .cauldrons { grid-template-columns: repeat(2, 1fr); gap: 8px }
  article { min-height: 0 }
}

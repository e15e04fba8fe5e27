/* The log takes its height from the panels beside it, and scrolls. */
.reports { display: grid; flex: 1 1 0; align-content: start; gap: 6px; min-height: 11rem; overflow-y: auto }

.report {
  padding: 6px 10px;
  border-radius: 8px;
  color: var(--muted-foreground);
  font-size: 0.86rem;
  line-height: 1.4;
  overflow-wrap: anywhere;
}

.tone-news { --tone: var(--water) }
.tone-good { --tone: var(--good) }
.tone-bad { --tone: var(--bad) }
.fresh { background: color-mix(in srgb, var(--tone) 11%, transparent); color: var(--foreground) }
time, strong { color: var(--tone); font-weight: 700 }
p { white-space: pre-line }
p + p { margin-top: 8px }

@import "stet/look";

@palette { color: #b8431f; gray: warm }

:root {
  --font-size: 14px;
  --font-heading: "Iowan Old Style", "Palatino Linotype", Georgia, "Liberation Serif", serif;
  --paper: light-dark(#f4ede1, #171310);
  --panel: light-dark(#fffcf6, #231d19);
  --line: light-dark(#e4d9c6, #3b322b);
  --track: light-dark(#ece3d3, #362d27);
  --ground: light-dark(#e6dfbf, #2b2c20);
  --good: light-dark(#2c7a52, #62c08e);
  --caution: light-dark(#9a5f00, #f0b24a);
  --bad: light-dark(#b92b27, #ff8078);
  --water: light-dark(#1f74ad, #66b5ea);
}

html, body { background: var(--paper); font-variant-numeric: tabular-nums }
h1, h2, h3, p, dl, dd { margin: 0 }
h2 { outline: none; font: 700 1.25rem var(--font-heading) }

.panel {
  display: flex;
  flex-direction: column;
  gap: 10px;
  min-width: 0;
  padding: 14px 16px;
  border: 1px solid var(--line);
  border-radius: 14px;
  background: var(--panel);
}

/* Each recipe has the same color wherever it's drawn. */
.food-lentil { --food: #eda12f; --bits: #b3401a }
.food-tarhana { --food: #dd6b3f; --bits: #5d7a2e }
.food-beans { --food: #b03a26; --bits: #f8e6c8 }
.food-canned_beans { --food: #c95f57; --bits: #fbeedd }
.food-rice { --food: #eadfbe; --bits: #b4803d }
.food-bulgur { --food: #c08a3e; --bits: #7c4a16 }
.food-soaking { --food: #8cc3e3; --bits: #fffaf0 }

dialog.confirm { overflow-wrap: anywhere }
dialog.editor { width: min(58rem, 100vw - 16px); max-width: none; padding-bottom: 0; background: var(--panel) }
dialog.roomy { width: min(42rem, 100vw - 16px); max-width: none }
td.key-figure { color: var(--primary-text); font-weight: 700 }
tbody tr { --row-background: transparent }

/* A site's long name wraps, so that it doesn't push the figures out of sight. */
tbody tr > :first-child { min-width: 5.6em; white-space: normal; overflow-wrap: anywhere }

@media (prefers-reduced-motion: reduce) {
  * { animation: none !important; transition: none !important }
}

/* Shares are for comparing, so on a phone they stay in a table, and lose a column or two. */
@media (max-width: 560px) {
  :is(dialog, #shares) :is(th, td) { padding-inline: 2px; font-size: 0.78rem }
  :is(dialog, #shares) :is(th, td):last-child { padding-left: 14px }
  dialog tr > :nth-child(3), #shares tr > :is(:nth-child(3), :nth-child(5)) { display: none }
}

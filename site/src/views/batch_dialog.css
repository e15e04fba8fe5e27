.recipes { display: grid; grid-template-columns: repeat(auto-fit, minmax(15rem, 1fr)); gap: 8px }

.choice {
  display: flex;
  align-items: center;
  gap: 10px;
  width: auto;
  padding: 8px 10px;
  border: 1px solid var(--line);
  border-radius: 10px;
  background: color-mix(in srgb, var(--food) 14%, transparent);
  cursor: pointer;
}

.choice:has(:checked) { border-color: var(--primary); box-shadow: 0 0 0 1px var(--primary) }
i, small { color: var(--muted-foreground); font-size: 0.8rem }
small { display: block }
.portions { display: flex; align-items: center; gap: 12px }
.portions input { width: 6rem }
.effects { display: grid; align-content: start; gap: 6px; min-height: 9rem }
.needs { display: grid; grid-template-columns: repeat(4, 1fr); gap: 6px; margin: 0 0 4px; padding: 0 }
.needs li { display: grid; margin: 0; padding: 6px 8px; border-radius: 8px; background: var(--paper) }
.short, .short small { color: var(--bad) }

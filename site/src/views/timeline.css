.chart {
  position: relative;
  display: grid;
  flex: 1;
  grid-template-rows: repeat(6, minmax(28px, 1fr)) 20px;
  margin: 0 8px 0 22px;
  font-size: 0.8rem;
}

.sitting {
  position: absolute;
  inset-block: 0 20px;
  display: flex;
  justify-content: center;
  border-radius: 6px 6px 0 0;
  background: color-mix(in srgb, var(--good) 13%, transparent);
  color: var(--good);
  font-weight: 700;
}

.lane { position: relative; display: flex; align-items: center; border-bottom: 1px solid var(--line) }
b { margin-left: -20px; font: 700 1rem var(--font-heading) }
.block { position: absolute; height: 16px; border-radius: 4px }
.stage-soaking { background: repeating-linear-gradient(120deg, #8cc3e3 0 5px, #8cc3e388 5px 10px) }
.stage-cooking { border: 1px solid #0004; background: var(--food) }
.stage-holding { height: 5px; background: var(--good) }
.stage-proposed { border: 1.5px dashed var(--primary); background: color-mix(in srgb, var(--food, transparent) 22%, transparent) }

.marker { position: absolute; inset-block: 22px 20px; pointer-events: none; transition: left 0.4s linear }
.now { border-left: 2px solid var(--foreground) }
.delivery { border-left: 2px dotted var(--water); color: var(--water); font-weight: 600 }

.delivery span {
  position: absolute;
  z-index: 1;
  padding-inline: 4px;
  border-radius: 4px;
  background: var(--panel);
  line-height: 17px;
  white-space: nowrap;
}

.afternoon span { right: 2px }
.hours { display: flex; align-items: end; justify-content: space-between; margin-inline: -1ch }
.hours, .legend { color: var(--muted-foreground) }
.legend, .legend span { display: flex; flex-wrap: wrap; align-items: center; gap: 2px 16px; font-size: 0.8rem }
.legend span { gap: 5px }
i { width: 20px }
i:not(.stage-holding) { height: 11px; border-radius: 3px }

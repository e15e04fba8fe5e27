.bar { height: 6px; overflow: hidden; border-radius: 3px; background: var(--track) }
.bar > div { height: 100%; background: var(--bar, var(--primary)); transition: width 0.4s linear }

#debrief { gap: 16px; padding: clamp(14px, 2.5vw, 26px) }
h2 { font-size: 2rem }
i { color: var(--good) }
dl { display: grid; grid-template-columns: repeat(auto-fit, minmax(12rem, 1fr)); gap: 10px }
dl > div { display: block; padding: 12px 14px; border-radius: 10px; background: var(--paper) }
.yours { font-size: 2.1rem; font-weight: 700; line-height: 1.2 }
.advised { font-size: 0.82rem }

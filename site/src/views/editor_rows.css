section { display: grid; grid-template-columns: minmax(0, 1fr); gap: 8px; outline: none }
section > p { font-size: 0.86rem }
.add { justify-self: start }

.entry {
  display: grid;
  flex: 1;
  grid-template-columns: 5.2rem minmax(0, 1fr) auto;
  align-items: center;
  gap: 4px 8px;
  min-width: 0;
  padding: 6px 8px;
  border-radius: 10px;
  scroll-margin-bottom: 9rem;
}

.wrong { outline: 2px solid var(--bad) }
.fields { display: flex; flex-wrap: wrap; gap: 6px 8px }
.fields label { flex: 1 1 6rem; gap: 2px; min-width: 0; font-size: 0.82rem }
.fields .broad { flex: 2 1 11rem }
.fields .whole { flex-basis: 100% }
input, select { width: 100%; min-width: 0; scroll-margin-bottom: 9rem }

@media (max-width: 560px) {
  .entry { grid-template-columns: minmax(0, 1fr) auto; padding: 4px }
  .fields { grid-area: 2 / 1 / auto / -1 }
}

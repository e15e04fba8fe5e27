.top-bar {
  position: sticky;
  top: 0;
  z-index: 5;
  display: flex;
  flex-wrap: wrap;
  align-items: center;
  justify-content: space-between;
  gap: 8px 20px;
  padding: 8px max(18px, 50vw - 762px);
  background: #2a201a;
  color: #fbf3e6;
}

.title, .clock, .settings, label { display: flex; align-items: center; gap: 10px }
.settings { flex-wrap: wrap; gap: 4px }
label { gap: 8px; margin-right: 12px; font-weight: 400; white-space: nowrap }
select { width: auto }
h1 { font-size: 1.25rem; line-height: 1.1 }
small { display: block; color: #cdbba5; font-size: 0.78rem }
.title small { max-width: 18rem; overflow-wrap: anywhere }
time { display: block; font-size: 1.75rem; font-weight: 700; line-height: 1 }
.clock > div { min-width: 7.5rem }
.run { min-width: 5.8rem }

/* On a phone only the clock stays in reach, along the bottom. */
@media (max-width: 680px) {
  .top-bar { position: static; padding-inline: 12px }
  .clock { position: fixed; inset: auto 0 0; z-index: 5; gap: 6px; padding: 8px 12px; background: inherit }
  .clock > div { flex: 1; min-width: 0 }
}

form { overflow-wrap: anywhere }
section { display: grid; gap: 8px }
section > p { font-size: 0.86rem }
.stores { display: grid; grid-template-columns: repeat(auto-fill, minmax(8.5rem, 1fr)); align-items: end; gap: 8px }

/* The buttons and the verdict stay in sight, however long the form is. */
footer {
  position: sticky;
  bottom: 0;
  z-index: 2;
  align-items: center;
  padding-block: 10px;
  border-top: 1px solid var(--line);
  background: var(--panel);
}

.verdict { flex: 1 1 18rem }
.verdict p { padding-block: 6px }

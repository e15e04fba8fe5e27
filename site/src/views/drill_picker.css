.stack { --gap: 10px; outline: none; overflow-wrap: anywhere }

.scenario {
  display: grid;
  justify-content: start;
  gap: 2px;
  width: 100%;
  padding: 10px 14px;
  border: 1px solid var(--line);
  border-radius: 10px;
  background: var(--panel);
  text-align: start;
}

.scenario:hover { border-color: var(--primary) }
.tools { display: flex; justify-content: end; margin-top: 2px }

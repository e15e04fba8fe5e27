.stack { --gap: 10px }

.choice {
  display: grid;
  justify-content: start;
  gap: 2px;
  width: 100%;
  padding: 10px 14px;
  border: 1px solid var(--line);
  border-radius: 10px;
  background: color-mix(in srgb, var(--food) 14%, transparent);
  text-align: start;
  white-space: normal;
}

.choice:hover { border-color: var(--primary) }
.choice span { font-weight: 400 }
.choice .sooner { color: var(--caution); font-weight: 600 }

.state { display: grid; gap: 6px; font-size: 0.9rem; line-height: 1.35; text-align: center }

p { margin: 0 }

button { justify-self: center }

#warning {
  padding: 6px 10px;
  border-radius: 10px;
  background: color-mix(in srgb, currentColor 14%, transparent);
  font-weight: 600;
}

#warning.calm { color: var(--dim) }
#warning.wary { color: var(--amber) }
#warning.urgent { color: var(--alarm) }

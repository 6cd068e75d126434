.state { display: grid; gap: 6px; font-size: 0.9rem; line-height: 1.35; text-align: center }

p { margin: 0 }

#warning {
  padding: 6px 10px;
  border-radius: 10px;
  background: color-mix(in srgb, currentColor 14%, transparent);
  color: var(--amber);
  font-weight: 600;
}

#warning.urgent { color: var(--alarm) }

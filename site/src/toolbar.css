.tools { display: grid; grid-auto-columns: 1fr; grid-auto-flow: column; gap: 4px }

button { flex-direction: column; gap: 3px; height: auto; padding: 8px 0 6px; font-size: 0.75rem }

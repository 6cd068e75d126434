h2 { margin: 0 0 8px; font-family: var(--font-heading); font-size: 1.5rem; outline: none }

h3 { margin: 14px 0 2px; color: var(--rose); font-size: 1rem }

p { margin: 0 0 6px; line-height: 1.45 }

details { margin: 10px 0 14px }

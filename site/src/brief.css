#brief {
  display: grid;
  grid-template-columns: 1fr auto;
  align-items: center;
  gap: 4px 8px;
  padding: 0 4px;
}

#brief h1 { grid-column: 1 / -1; font-size: 1.2rem; text-align: start }

.place { color: var(--dim); font-weight: 400 }

p { margin: 0; line-height: 1.3 }

#idea { grid-column: 1 / -1; font-size: 0.85rem }

#goal { color: var(--rose); font-weight: 700; scroll-margin-top: 10px }

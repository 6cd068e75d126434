h2 { margin: 0; font-family: var(--font-heading); font-size: 1.5rem }

ol { display: grid; gap: 6px; margin: 12px 0; padding: 0; list-style: none }

li {
  position: relative;
  display: grid;
  grid-template-columns: auto 1fr auto;
  align-items: center;
  gap: 14px;
  margin: 0;
  padding: 6px 14px;
  border: 1px solid var(--edge);
  border-radius: 10px;
}

li:hover { border-color: var(--rose); background: #f7a8ba18 }

/* A press anywhere in the row goes to its button. */
li button { position: static; font-weight: 600 }
li button::after { content: ""; position: absolute; inset: 0 }

/* The focus ring goes round the whole row too, and a short window scrolls far enough to show it. */
li button:focus-visible { outline: none; scroll-margin-block: 2.5rem }
li:has(:focus-visible) { outline: 2px solid var(--rose); outline-offset: 1px }

small { display: block; color: var(--dim) }

.place { color: var(--rose); font: 700 1.3rem var(--font-heading); font-variant-numeric: lining-nums }

.tick { color: #8fe0ae; font-size: 1.4rem; line-height: 1 }

.journal {
  flex: 1 1 auto;
  min-height: 3em;
  max-height: var(--journal-height, 200px);
  overflow-y: auto;
  overflow-anchor: none;
  color: var(--dim);
  font-size: 0.85rem;
  line-height: 1.4;
  scrollbar-width: thin;
}

p { margin: 2px 10px; color: #f1ebf3; text-align: center }

ol { margin: 0; padding: 0; list-style: none }

li { margin: 0 0 5px; padding: 1px 8px; border-left: 3px solid var(--ochre) }
li.slate { border-color: var(--slate) }
li:nth-child(-n + 2) { color: #f1ebf3 }

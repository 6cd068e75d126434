.journal {
  flex: 1 1 auto;
  min-height: 3.5em;
  max-height: 240px;
  overflow-y: auto;
  color: var(--dim);
  font-size: 0.85rem;
  line-height: 1.4;
  scrollbar-width: thin;
}

p { margin: 4px 10px; text-align: center }

ol { margin: 0; padding: 0; list-style: none }

li { margin: 0 0 5px; padding: 1px 8px; border-left: 3px solid var(--ochre) }
li.slate { border-color: var(--slate) }
li:nth-child(-n + 2) { color: #f1ebf3 }

h2 { margin: 0; font-family: var(--font-heading); font-size: 1.5rem }

fieldset { display: grid; grid-template-columns: 1fr 1fr; gap: 8px; padding: 0; border: 0 }

label {
  display: flex;
  align-items: start;
  gap: 8px;
  padding: 9px 10px;
  border: 1px solid var(--edge);
  border-radius: 10px;
  cursor: pointer;
}

label:has(:checked) { border-color: var(--rose); background: #f7a8ba18 }

input { flex: none; margin-top: 3px; scroll-margin-bottom: 9rem }

small { display: block; color: var(--dim); font-weight: 400; line-height: 1.3 }

p { flex: 1 0 100%; margin: 0; color: var(--amber) }

.head-start { display: flex; flex-wrap: wrap; column-gap: 6px }
.head-start label { flex: 1 0 auto; gap: 6px; padding-inline: 7px }

@media (max-width: 480px) {
  .head-start label { flex-basis: 40% }
}

@media (max-width: 440px) {
  fieldset { grid-template-columns: 1fr; gap: 4px }
  label { padding: 4px 10px }
  b { font-size: 0.9rem }
  small { font-size: 0.75rem }
}

/* The warning and the buttons stay in sight when the choices have to scroll. */
footer { flex-wrap: wrap; position: sticky; bottom: -24px; padding-bottom: 16px; background: var(--panel) }

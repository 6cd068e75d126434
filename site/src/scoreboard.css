.scores {
  display: grid;
  grid-template-columns: 1fr auto 1fr;
  gap: 8px;
  align-items: end;
}

.tally {
  display: grid;
  justify-items: center;
  padding: 4px 2px 7px;
  border: 1px solid transparent;
  border-radius: 12px;
  background: color-mix(in srgb, var(--herd) 9%, transparent);
  transition: border-color 0.3s, background 0.3s;
}

.tally.ochre { --herd: var(--ochre) }
.tally.slate { --herd: var(--slate) }

.tally.moving {
  border-color: var(--herd);
  background: color-mix(in srgb, var(--herd) 20%, transparent);
}

strong {
  color: var(--herd);
  font: 700 2.1rem / 1.15 var(--font-heading);
  font-variant-numeric: lining-nums;
}

span { font-size: 0.8rem; white-space: nowrap }

.clock { display: grid; justify-items: center; gap: 2px; padding-bottom: 8px; color: var(--dim) }

/* A head start's words take two lines, and the moon's place, so that the scores keep their size. */
.early { align-self: center; padding: 0; color: var(--ochre) }
.early .sky { display: none }
.early span { width: 6.2em; font-weight: 600; text-align: center; white-space: normal; text-wrap: balance }

/* The moon crosses this arc as the night goes by. */
.sky {
  position: relative;
  width: 76px;
  height: 38px;
  border: 1px dashed #5c5068;
  border-bottom: 0;
  border-radius: 38px 38px 0 0;
}

.sky i {
  position: absolute;
  inset: -7px calc(50% - 7px) 0;
  transform-origin: bottom;
  transition: rotate 0.6s;
}

.sky i::before {
  content: "";
  display: block;
  height: 14px;
  border-radius: 50%;
  background: #f4efdc;
  box-shadow: 0 0 12px #f4efdc99;
}

.result {
  position: absolute;
  inset: 50% auto auto 50%;
  translate: -50% -50%;
  display: grid;
  justify-items: center;
  gap: 10px;
  width: min(440px, 90%);
  padding: 22px 18px;
  border: 1px solid #6b5468;
  border-radius: 18px;
  background: linear-gradient(#1f1925f2 40%, #4a2f30f2);
  box-shadow: 0 20px 70px #000c;
  text-align: center;
}

@media (prefers-reduced-motion: no-preference) {
  .result { animation: appear 0.5s }
}

@keyframes appear { from { opacity: 0; scale: 0.92 } }

h2 { margin: 0; font: 700 1.5rem / 1.2 var(--font-heading) }

p { margin: 0; color: var(--dim) }

#outcome { color: inherit; font-size: 1.15rem; font-weight: 600 }

b { margin: 0 6px; font: 700 2.8rem / 1 var(--font-heading); font-variant-numeric: lining-nums }
.ochre { color: var(--ochre) }
.slate { color: var(--slate) }

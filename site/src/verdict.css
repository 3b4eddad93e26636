.paper .stamp {
  display: grid;
  justify-self: center;
  justify-items: center;
  margin: 0.35rem 0;
  padding: 0.35rem 1.2rem 0.45rem;
  border: 5px double;
  border-radius: 10px;
  color: #1d7350;
  font-size: 0.75rem;
  font-weight: 700;
  letter-spacing: 0.08em;
  text-transform: uppercase;
  rotate: -3deg;
}

.paper .stamp.missed { color: var(--seal) }
.stamp b { font: 700 2rem / 1.1 var(--font-heading) }

@media (prefers-reduced-motion: no-preference) {
  .stamp { animation: thump 0.25s ease-in }
}

@keyframes thump { from { opacity: 0; scale: 1.4 } }

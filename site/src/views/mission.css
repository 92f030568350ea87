.mission {
  --space: #0d1324;
  grid-template-columns: minmax(0, 1fr) 15.5rem;
  gap: 0;
  padding: 0;
  overflow: hidden;
  background: var(--space);
  print-color-adjust: exact;
}

.overview { padding: 1rem 1.1rem 0.6rem }
header { display: flex; flex-wrap: wrap; align-items: baseline; gap: 0.2rem 1rem; margin-bottom: 0.25rem }
h2 { margin-inline-end: auto }

.key { font-size: 0.78rem; color: #aab4cc }
.key::before {
  content: "";
  display: inline-block;
  width: 0.65rem;
  height: 0.65rem;
  margin-inline-end: 0.35rem;
  border-radius: 3px;
}
.propellant::before { background: var(--propellant) }
.payload::before { background: var(--payload) }
.hardware::before { background: var(--hardware) }

.close-up { display: grid; grid-template-rows: 13.5rem 1fr; background: #060912 }
.caption { padding: 0 1rem 0.7rem; background: #252c3f; overflow-wrap: anywhere }
h3 { font-size: 1rem }
.caption p { font-size: 0.82rem; line-height: 1.4; color: #c6cde0 }
.blank { grid-column: 1 / -1; padding: 4rem 1rem; text-align: center; color: #c6cde0 }

@media (max-width: 800px) {
  .mission { grid-template-columns: minmax(0, 1fr) }
  h2 { width: 100% }
}

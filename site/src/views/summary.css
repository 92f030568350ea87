.summary {
  display: grid;
  border: 1px solid var(--border);
  border-radius: var(--panel-radius);
  background: var(--border);
  gap: 1px;
  overflow: hidden;
}

section, .tank { display: grid; gap: 0.4rem; align-content: start }
section { padding: 0.9rem 1.1rem; background: var(--card) }
.tank + .tank { margin-top: 0.4rem; padding-top: 0.8rem; border-top: 1px dashed var(--border) }

/* A tank's name can be any length. */
h2, .note, .tank :global(.field) { overflow-wrap: anywhere; white-space: normal }

h2 {
  font-size: 0.72rem;
  letter-spacing: 0.08em;
  text-transform: uppercase;
  color: var(--muted-foreground);
}

.figure { font-size: 1.6rem; font-weight: 650; line-height: 1.1 }
.figure small, .figure :global(.grams) { font-size: 0.58em }
.headline { font-size: 2.8rem }

.verdict {
  --tone: var(--good);
  display: flex;
  align-items: center;
  gap: 0.5rem;
  margin-top: 0.2rem;
  padding: 0.45rem 0.6rem;
  border-radius: var(--radius);
  font-size: 0.82rem;
  font-weight: 600;
  color: var(--tone);
  background: color-mix(in srgb, var(--tone) 11%, transparent);
}
.verdict.over { --tone: var(--bad) }

#kilogram :global(.grams) { font-size: inherit; color: inherit }
#kilogram :global(.cost-bar) { height: 0.6rem }
#kilogram :global(.cost-bar small) { display: none }

#tank { --fill: var(--propellant) }
#launch { --fill: var(--hardware) }
.gauge { height: 0.5rem; border-radius: 1rem; background: var(--border); overflow: hidden }
.gauge.over { background: var(--bad) }
.gauge div { height: 100%; background: var(--fill); transition: width var(--glide) }

@media (min-width: 641px) and (max-width: 1100px) {
  .summary { grid-template-columns: 1fr 1fr }
}

@media screen and (min-width: 1101px) {
  .summary { position: sticky; top: 1rem; max-height: calc(100vh - 2rem); overflow-y: auto }
}

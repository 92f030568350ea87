.top-bar { grid-column: 1 / -1; display: flex; align-items: center; gap: 0.4rem }
.top-bar :global(.files > button:not(:hover)) { background: var(--card) }
.titles { flex: 1; min-width: 0 }

h1 {
  padding-inline: 0.45rem;
  font-size: 0.72rem;
  letter-spacing: 0.08em;
  text-transform: uppercase;
  color: var(--muted-foreground);
}

.titles input {
  width: min(100%, 32rem);
  height: 2rem;
  min-height: 0;
  padding: 0 0.4rem;
  font-size: 1.3rem;
  font-weight: 650;
  text-overflow: ellipsis;
}
.titles input:not(:hover, :focus) { border-color: transparent; background: none; box-shadow: none }

@media (max-width: 640px) {
  .top-bar { flex-wrap: wrap }
  .top-bar :global(.files) { width: 100% }
  img { display: none }
  h1 { letter-spacing: 0; text-transform: none }
  .titles input { font-size: 1rem }
}

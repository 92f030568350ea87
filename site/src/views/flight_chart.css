.scroller { overflow-x: auto }

.chart {
  --plot-height: 12rem;
  position: relative;
  display: grid;
  grid-auto-flow: column;
  grid-auto-columns: minmax(5.5rem, 1fr);
  min-width: min-content;
  margin-top: 1.1rem;
}

.plot { position: absolute; inset: 0 0 auto; height: var(--plot-height) }
svg { display: block; width: 100%; height: 100% }
path { transition: d var(--glide) }
.propellant { fill: var(--propellant) }
.payload { fill: var(--payload) }
.hardware { fill: var(--hardware) }

.limit { position: absolute; inset-inline: 0; border-top: 1px dashed; color: #aab4cc; font-size: 0.75rem }
.limit.over { color: var(--bad) }
.limit span { position: absolute; top: 2px; right: 0; padding-inline: 0.35rem; border-radius: 4px; background: var(--space) }

.phase {
  position: relative;
  display: flex;
  flex-direction: column;
  align-items: stretch;
  justify-content: start;
  gap: 0;
  height: auto;
  padding: 0 0 0.35rem;
  border-radius: 0 0 8px 8px;
  text-align: start;
  cursor: pointer;
  outline-offset: -2px;
}
.phase:hover { background: #ffffff0d }
.phase[aria-pressed=true] { background: #ffffff1c }
.phase b, .phase small { padding-inline: 0.45rem 0; overflow: hidden; text-overflow: ellipsis; white-space: nowrap }
.phase b { margin-top: 0.35rem; font-size: 0.8rem; font-weight: 600 }
.phase small { font-size: 0.74rem; line-height: 1.35; color: #aab4cc }
.phase .burned { color: var(--propellant) }

.sky { position: relative; height: var(--plot-height); border-inline-start: 1px solid #0d132440 }
.mass {
  position: absolute;
  left: 0;
  margin-bottom: 1px;
  padding-inline: 0.35rem;
  border-radius: 4px;
  font-size: 0.74rem;
  font-weight: 650;
  line-height: 1rem;
  background: var(--space);
}

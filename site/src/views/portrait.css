svg { display: block; width: 100%; height: 100% }

.hull { fill: var(--hardware) }
.struts { fill: none; stroke: var(--hardware); stroke-width: 2.5; stroke-linecap: round }

.propellant { fill: var(--propellant); transition: clip-path var(--glide) }
.before { opacity: 0.35 }

.payload { fill: var(--payload); transition: opacity var(--glide) }
.gone { opacity: 0 }

.plume { transform-box: fill-box; transform-origin: top; transition: scale var(--glide) }

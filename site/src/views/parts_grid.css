.dry-sum { color: var(--muted-foreground) }
.dry-sum b { color: var(--foreground); font-weight: 600 }

/* A maturity is marked by a moon that waxes as the design firms up. */
.maturity::before {
  content: "";
  display: inline-block;
  width: 0.8em;
  height: 0.8em;
  margin-inline-end: 0.45em;
  border: 1px solid var(--hardware);
  border-radius: 50%;
  vertical-align: -0.05em;
  background: linear-gradient(to left, var(--hardware) var(--lit), transparent 0);
}
.estimated { --lit: 0% }
.layout { --lit: 28% }
.detailed { --lit: 50% }
.existing { --lit: 72% }
.weighed { --lit: 100% }
.maturity small { color: var(--muted-foreground) }

section {
  display: grid;
  grid-template-columns: fit-content(9rem) minmax(3rem, 1fr) fit-content(12rem);
  gap: 0.5rem 0.75rem;
  padding-top: 0.75rem;
  border-top: 1px solid var(--border);
  font-size: 0.8125rem;
}

h3, .gauge, .waterfall { grid-column: 1 / -1 }

.gauge,
.waterfall {
  display: grid;
  grid-template-columns: subgrid;
  align-items: center;
}

.waterfall { row-gap: 0.125rem }

.name { color: var(--ink); font-weight: 600 }

.jump {
  display: inline-flex;
  align-items: center;
  gap: 0.25rem;
  color: inherit;
  font: inherit;
  text-align: start;
  text-decoration: underline dotted;
  text-underline-offset: 0.2em;
}

.value { font-variant-numeric: tabular-nums; text-align: end }

.rest { --ink: var(--muted-foreground); color: var(--ink) }

.rest.short { --ink: var(--red); font-weight: 600 }

.track {
  position: relative;
  height: 0.75rem;
  background: linear-gradient(var(--border), var(--border)) center / 100% 1px no-repeat;
}

i {
  position: absolute;
  inset-block: 0;
  min-width: 3px;
  border-radius: 2px;
}

.solid { background: var(--ink) }

.hollow {
  border: 1px solid var(--ink);
  background: repeating-linear-gradient(135deg, var(--ink) 0 1px, var(--paper) 1px 4px);
}

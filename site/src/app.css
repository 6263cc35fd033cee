.app {
  display: grid;
  grid-template: auto minmax(0, 1fr) / minmax(0, 1fr);
  height: 100dvh;
}

header {
  display: flex;
  align-items: center;
  justify-content: space-between;
  gap: 0.5rem;
  padding: 0.625rem clamp(0.75rem, 2vw, 2rem);
  border-bottom: 1px solid var(--border);
}

h1 { margin: 0; font-size: clamp(0.9375rem, 3.5vw, 1.375rem); line-height: 1.2 }

/* Accountants rule a total twice. */
h1 span {
  border-bottom: 4px double;
  color: var(--primary-text);
  white-space: nowrap;
}

.tagline { flex: 1; margin: 0 0 0 0.75rem }

@media (max-width: 1180px) {
  .tagline { display: none }
}

aside {
  display: flex;
  flex-direction: column;
  height: 100%;
}

header {
  display: flex;
  align-items: center;
  justify-content: space-between;
  gap: 0.5rem;
  padding: 0.625rem 1rem;
  border-bottom: 1px solid var(--border);
}

hgroup {
  display: flex;
  flex-wrap: wrap;
  align-items: baseline;
  gap: 0 0.75rem;
}

h2 { font-family: var(--font-serif); font-size: 1.375rem }

.cards {
  display: grid;
  grid-template-columns: minmax(0, 1fr);
  align-content: start;
  gap: 0.5rem;
  padding: 0.75rem 1rem 1rem;
  overflow-y: auto;
  scroll-padding: 0.5rem;
}

article {
  display: grid;
  grid-template-columns: minmax(0, 1fr);
  gap: 0.75rem;
  padding: 0.75rem 0.875rem;
  border: 1px solid var(--border);
  border-radius: var(--radius);
  background: var(--paper);
}

article.selected {
  border-color: var(--tone);
  box-shadow: 0 4px 16px #00000014;
}

.title {
  display: flex;
  align-items: center;
  gap: 0.5rem;
  width: auto;
  margin: -0.75rem -0.875rem;
  padding: 0.75rem 0.875rem;
  color: var(--tone);
}

.subject {
  flex: 1;
  overflow: hidden;
  color: var(--foreground);
  font-weight: 600;
  text-overflow: ellipsis;
  white-space: nowrap;
}

.headline { font-size: 0.8125rem; font-weight: 600 }

.explanation { margin: -0.375rem 0 0 }

.aside { justify-self: end; margin: -0.375rem -0.375rem -0.25rem 0; color: var(--muted-foreground) }

article[data-status="aside"]:not(.selected) { background: none }

article[data-status="aside"]:not(.selected) .subject { color: var(--tone); font-weight: 400 }

.choices { display: grid; gap: 0.25rem }

.choices:empty { display: none }

.choice {
  position: relative;
  display: flex;
  flex-wrap: wrap;
  align-items: center;
  justify-content: start;
  gap: 0.125rem 0.75rem;
  padding: 0.4375rem 0.625rem;
  border: 1px solid var(--border);
  border-radius: calc(var(--radius) - 2px);
  background: color-mix(in srgb, var(--ink) 5%, var(--paper));
}

.choice:is(:hover, :focus-visible) {
  border-color: var(--ink);
  background: color-mix(in srgb, var(--ink) 12%, var(--paper));
}

.suspect { color: var(--ink); font-weight: 600 }

.suspect small { color: var(--muted-foreground); font-weight: 400 }

.place, .breaks { flex-basis: 100%; color: var(--muted-foreground); text-align: start }

.breaks { color: var(--red) }

.swap {
  display: flex;
  align-items: center;
  gap: 0.375rem;
  margin-inline-start: auto;
  color: var(--muted-foreground);
}

del, ins { background: none; color: inherit }

ins { color: var(--foreground); font-weight: 600; text-decoration: none }

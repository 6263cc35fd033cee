.desk {
  height: 100%;
  overflow-y: auto;
  padding: clamp(0px, 3vw - 0.75rem, 2rem);
  background: var(--desk);
}

.sheet {
  position: relative;
  max-width: 50rem;
  min-height: 100%;
  margin-inline: auto;
  border-radius: 3px;
  background: var(--paper);
  box-shadow: 0 1px 2px #0002, 0 8px 28px #00000012;
}

/* The two layers have to wrap at just the same places. */
.marks,
textarea {
  padding: clamp(1.25rem, 4vw, 3rem) clamp(1rem, 4.5vw, 4rem);
  border: 0;
  font: clamp(1rem, 0.9rem + 0.5vw, 1.25rem) / 2.2 var(--font-serif);
  font-kerning: none;
  font-variant-ligatures: none;
  letter-spacing: 0;
  white-space: pre-wrap;
  overflow-wrap: break-word;
}

textarea {
  position: absolute;
  inset: 0;
  width: 100%;
  height: 100%;
  max-height: none;
  field-sizing: fixed;
  overflow: hidden;
  resize: none;
  border-radius: inherit;
  background: none;
  box-shadow: none;
}

textarea:focus-visible { outline: 1px solid color-mix(in srgb, var(--primary) 45%, transparent) }

.marks { color: transparent }

/* This gives a last line that's empty its height. */
.marks::after { content: "\200b" }

.marks span {
  scroll-margin-block: 2rem 6rem;
  text-decoration-skip-ink: none;
  text-underline-offset: 0.35em;
}

[data-status="flagged"] { text-decoration: underline wavy var(--tone) 1px }
[data-status="doubt"] { text-decoration: underline dotted var(--tone) 2px }

[data-mark]:not([data-mark="plain"]) {
  position: relative;
  border-radius: 3px;
  --wash: color-mix(in srgb, var(--ink) var(--strength, 10%), var(--paper));
  background: var(--wash);
  box-shadow: 0 0 0 1px var(--wash);
}

.selected { --strength: 22% }

.previewed,
.visited { --strength: 38%; outline: 2px solid var(--ink); outline-offset: 1px }

.selected::before {
  position: absolute;
  bottom: 100%;
  left: 0;
  color: var(--ink);
  font: 700 0.5625rem / 1.45 var(--font-sans);
  letter-spacing: 0.06em;
  text-transform: uppercase;
  white-space: nowrap;
}

.selected[data-mark="start"]::before { content: "start" }
.selected[data-mark="end"]::before { content: "end" }
.selected[data-mark="change"]::before { content: "change" }
.selected[data-mark="cause"]::before { content: "cause" }
.selected[data-mark="value"]::before { content: "value" }
.selected[data-mark="share"]::before { content: "share" }

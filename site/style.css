@import "stet/look";

@palette { color: #17694c; gray: warm }

:root {
  --font-serif: Charter, "Iowan Old Style", Cambria, "Liberation Serif", serif;
  --font-heading: var(--font-serif);
  --paper: light-dark(#fffefb, #201e1b);
  --desk: light-dark(#efebe2, #131210);
  --red: light-dark(#bb2d1e, #ff9182);
  --amber: light-dark(#946200, #e8b84e);
  --green: light-dark(#17694c, #6fd0a4);
}

/* A verdict has the same tone, and a figure the same ink, in the text and in the review. */
[data-status="flagged"] { --tone: var(--red) }
[data-status="doubt"] { --tone: var(--amber) }
[data-status="agrees"] { --tone: var(--green) }
[data-status="unchecked"],
[data-status="aside"] { --tone: var(--muted-foreground) }

[data-mark="word"] { --ink: light-dark(#6b655b, #b5aea1) }
[data-mark="start"] { --ink: light-dark(#08747f, #5fcbd6) }
[data-mark="end"],
[data-mark="value"] { --ink: light-dark(#2455d0, #8fb0ff) }
[data-mark="change"] { --ink: light-dark(#8a36b8, #d6a1f5) }
[data-mark="cause"] { --ink: light-dark(#9a5b00, #f0b560) }
[data-mark="share"] { --ink: light-dark(#b0286f, #f79ac6) }

h3 {
  margin: 0 0 0.125rem;
  color: var(--muted-foreground);
  font-size: 0.6875rem;
  letter-spacing: 0.06em;
  text-transform: uppercase;
}

.timeline { display: grid; gap: 0.7rem; margin: 0; padding: 0; list-style: none }
li { display: flex; gap: 0.6rem; margin: 0; line-height: 1.35 }
li > div { display: grid; gap: 0.1rem; min-width: 0; overflow-wrap: anywhere }
.swatch { width: 0.7rem; height: 0.7rem; margin-block-start: 0.25rem }
p { margin: 0 }
b { font-weight: 500 }
a { text-decoration: none; white-space: nowrap }
.range { white-space: nowrap }
q { font-style: italic }
small { color: var(--muted-foreground) }

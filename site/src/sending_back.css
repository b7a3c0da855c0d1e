.fix-myself { display: grid; gap: 0.35rem }
.fix-myself small { color: var(--muted-foreground) }

.take-over { display: grid; gap: 0.35rem }
.take-over small { color: var(--muted-foreground) }

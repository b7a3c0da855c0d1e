.segmented { display: flex }
.segmented > button { flex: 1 }
.chosen small { display: block; color: var(--muted-foreground) }

.job {
  display: grid;
  grid-template: minmax(0, 1fr) / minmax(0, 1fr) 24rem;
  height: calc(100dvh - var(--look-bars));
}

.map-side { display: flex; flex-direction: column; gap: 0.75rem; padding: 1.25rem 1.5rem 1rem }
.map { flex: 1; min-height: 0 }

header { display: flex; flex-wrap: wrap; align-items: center; gap: 0.5rem 1.5rem }
hgroup { flex: 1 1 14rem; min-width: 0 }
h1 { font-size: 1.4rem; overflow-wrap: anywhere }
.headway { flex: 0 1 19rem; display: grid; gap: 0.35rem }
.headway p { display: flex; justify-content: space-between; gap: 1rem }
.headway span { color: var(--muted-foreground) }

.panel {
  display: flex;
  flex-direction: column;
  gap: 1.25rem;
  padding: 1.25rem;
  overflow-y: auto;
  border-inline-start: 1px solid var(--border);
  background: var(--card);
}

@media (width < 52rem) {
  .job { display: block; height: auto }
  .map-side { padding: 1rem }
  .map { flex: none; height: min(88vw, 45dvh) }
  .headway { flex-grow: 1 }
  .panel { padding: 1rem; border-inline-start: 0; border-block-start: 1px solid var(--border) }
}

/* The panel fills the window's height, and so does the map's side unless that would leave the map
   too small. The page then scrolls, and the panel stays in view. */
.job { display: grid; grid-template-columns: minmax(0, 1fr) 23rem }

.map-side { display: flex; flex-direction: column; gap: 0.75rem; padding: 1.25rem 1.5rem 1rem }
.map { flex: 1; min-height: 14rem; container-type: size }

/* The zoom buttons go below the map, where they can't cover a square. */
.map :global(.zoomable) { overflow: visible }
.map :global(.zoomable-buttons) { inset: calc(100% + 0.4rem) 0 auto auto }
.key { align-content: center; min-height: 2rem; padding-inline-end: 7rem }

header { display: flex; flex-wrap: wrap; align-items: center; gap: 0.5rem 1rem }
nav { --gap: 0 }
hgroup { flex: 1 1 14rem; min-width: 0 }
h1 { font-size: 1.4rem }
.headway { flex: 0 1 16rem; display: grid; gap: 0.35rem }
.headway p { display: flex; justify-content: space-between; gap: 1rem; margin: 0 }
.headway span { color: var(--muted-foreground) }

.panel {
  position: sticky;
  top: var(--look-bars);
  height: calc(100dvh - var(--look-bars));
  display: flex;
  flex-direction: column;
  gap: 1.25rem;
  padding: 1.25rem;
  overflow-y: auto;
  border-inline-start: 1px solid var(--border);
  background: var(--card);
}

@media (width < 52rem) {
  .job { display: block }
  .map-side { padding: 1rem }
  .map { flex: none; min-height: 0; height: clamp(9rem, var(--shape) * (100vw - 2rem), 45dvh) }
  .headway { flex-grow: 1 }
  .panel { position: static; height: auto; padding: 1rem; border-inline-start: 0; border-block-start: 1px solid var(--border) }

  /* Once something is chosen, these make way, so that its buttons are in view below the map. */
  .job:has(:global(.panel-header)) :is(.headway, nav, hgroup p, .key > :global(li)) { display: none }
}

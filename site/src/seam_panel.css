/* The two squares lie as they do on the map, with the seam between them. */
.pair { display: flex; align-items: stretch; gap: 0.3rem }
.pair.stacked { flex-direction: column }

.half {
  flex: 1;
  display: grid;
  place-content: center;
  min-width: 0;
  padding: 1.75rem 0.5rem;
  border: 1px solid var(--edge);
  border-radius: var(--radius);
  background: var(--fill);
  color: var(--ink);
  text-align: center;
  text-decoration: none;
  overflow-wrap: anywhere;
}
.half.is-left_out { border-style: dashed }
.half small { color: inherit }
.stacked .half { padding-block: 0.6rem }

.joint { flex: 0 0 0.55rem; margin: 0.75rem 0; border: 1px solid var(--edge); border-radius: 1rem; background: var(--fill) }
.stacked .joint { margin: 0 2rem }

ul { display: grid; gap: 0.5rem; margin-block-end: 0; padding: 0; list-style: none }
li { display: flex; align-items: center; gap: 0.75rem; margin: 0 }
li > div { flex: 1; min-width: 0 }
p { margin: 0 }
button { flex: none }

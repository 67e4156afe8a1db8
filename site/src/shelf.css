figure { display: grid; grid-template-columns: minmax(0, 1fr); gap: 0.5rem; margin: 0 }
figcaption { display: flex; flex-wrap: wrap; gap: 0.25rem 1.25rem; font-size: 0.95rem }
figcaption b { color: var(--foreground) }
figcaption i { display: inline-block; width: 0.8em; height: 0.8em; margin-inline-end: 0.4em; border-radius: 2px }
.scale { margin-inline-start: auto }

.back { background-color: var(--edition) }
.aside { background-color: var(--input) }
.extra { background-color: light-dark(#4f6fa8, #8fabe0) }
.missing { border: 1px dashed var(--input) }

.shelf { display: flex; align-items: end; gap: clamp(1px, 0.2vw, 3px); height: 4rem; border-bottom: 4px solid var(--shelf) }
.shelf span { flex: 0 1 1.25rem; height: 84%; border-bottom: 0; border-radius: 2px 2px 0 0 }
.shelf span:nth-child(3n) { height: 92% }
.shelf span:nth-child(4n + 1) { height: 100% }
.shelf span:not(.missing) { background-image: linear-gradient(transparent 14%, #fff7 0 17%, transparent 0 78%, #fff7 0 81%, transparent 0) }

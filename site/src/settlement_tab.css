figure { display: grid; gap: 0.5rem; margin: 0 }
figcaption { display: flex; flex-wrap: wrap; gap: 0.25rem 1.25rem; font-size: 0.95rem }
figcaption b { color: var(--foreground) }
figcaption i { display: inline-block; width: 0.8em; height: 0.8em; margin-inline-end: 0.4em; border-radius: 2px }
details p { max-width: 44rem }

.back { --spine: var(--edition) }
.missing { --spine: var(--accent) }
.extra { --spine: var(--chart-2) }
i { background: var(--spine) }

.shelf { display: flex; height: 3.5rem; border-bottom: 4px solid var(--shelf) }

/* Spines of three heights repeat along the shelf, with two bands across them. */
.shelf span {
  flex-basis: 0;
  min-width: 4px;
  background: linear-gradient(transparent 30%, #fff6 0 33%, transparent 0 80%, #fff6 0 83%, transparent 0) var(--spine);
  mask:
    linear-gradient(90deg, #000 13px, transparent 0) bottom left / 42px 100% repeat-x,
    linear-gradient(90deg, transparent 15px, #000 0 25px, transparent 0) bottom left / 42px 82% repeat-x,
    linear-gradient(90deg, transparent 27px, #000 0 40px, transparent 0) bottom left / 42px 91% repeat-x;
}

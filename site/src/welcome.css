.welcome {
  display: grid;
  grid-template-columns: repeat(auto-fit, minmax(min(20rem, 100%), 1fr));
  gap: 2rem 4rem;
  place-content: center;
  align-items: center;
  max-width: 64rem;
  min-height: 100dvh;
  margin-inline: auto;
  padding: 1.5rem;
}

h1 { font-size: clamp(2rem, 5vw, 2.75rem); line-height: 1.1 }
.lead { font-size: 1.125rem; color: var(--muted-foreground) }
ol { display: grid; gap: 0.375rem; margin: 0; padding-inline-start: 1.25rem }

.books { display: flex; align-items: end; gap: 3px; height: 6.5rem; max-width: 24rem; padding-inline: 0.5rem; border-bottom: 5px solid var(--shelf) }
.books span {
  flex: 1;
  height: 82%;
  border-radius: 3px 3px 0 0;
  background: linear-gradient(transparent 14%, #fff7 0 17%, transparent 0 78%, #fff7 0 81%, transparent 0) var(--regular);
}
.books span:nth-child(3n) { height: 74% }
.books span:nth-child(4n + 1) { flex: 1.4; height: 100%; background-color: var(--large-print) }
.books span:nth-child(7n + 4) { border: 2px dashed var(--input); border-bottom: 0; background: none }

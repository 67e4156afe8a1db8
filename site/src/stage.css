.steps { display: flex; flex-wrap: wrap; gap: 0.5rem 1.25rem; margin: 0; padding: 0; color: var(--muted-foreground); list-style: none }
.steps li { display: flex; align-items: center; gap: 0.4rem; margin: 0; white-space: nowrap }
.mark { display: grid; place-items: center; width: 1.6em; height: 1.6em; border: 1px solid var(--input); border-radius: 50%; font-size: 0.85em }
.done .mark { border-color: transparent; background: var(--selected); color: var(--primary-text) }
[aria-current] { color: var(--foreground); font-weight: 600 }
[aria-current] .mark { border-color: transparent; background: var(--primary); color: var(--primary-foreground) }

@media (max-width: 40rem) {
  .steps { gap: 0.5rem 0.7rem; font-size: 0.85rem }
}

@import "stet/look";

/* Bookcloth green on warm paper. The build works out the page's other colors from this. */
@palette { color: #1f5f4f; gray: warm }

:root {
  --font-heading: "Iowan Old Style", "Palatino Linotype", Palatino, Georgia, "Liberation Serif", serif;
  --font-size: 15px;
  --background: light-dark(#fcfaf5, #161412);

  /* Each edition keeps its color wherever it's drawn. */
  --regular: light-dark(#2c7461, #5fb39c);
  --large-print: light-dark(#b9701f, #e0a458);
  --shelf: light-dark(#7a5c3e, #8a6d50);
}

h1 { font-size: 2rem }
h2 { font-family: var(--font-heading); font-size: 1.45rem; line-height: 1.2 }
h1, h2, h3 { overflow-wrap: anywhere }
.brand { font-family: var(--font-heading); font-size: 1.15rem }
.me { display: flex; align-items: center; gap: 0.5rem; color: inherit; text-decoration: none }
.me small { display: block; line-height: 1.1 }
main > section { border-top: 1px solid var(--border) }
.alert { max-width: none }
.short-form { max-width: 28rem }

/* The list of campaigns */
.campaigns { display: grid; grid-template-columns: repeat(auto-fill, minmax(min(24rem, 100%), 1fr)); gap: 1rem; padding: 0; list-style: none }
.campaign { position: relative; display: flex; gap: 1.25rem }
.campaign > div:last-child { display: grid; align-content: start; justify-items: start; gap: 0.375rem }
.campaign > div:last-child > * { margin: 0 }
.next { display: flex; align-items: center; gap: 0.35rem; color: var(--primary-text); font-weight: 600 }
.campaign:hover { border-color: var(--ring) }
.campaign h2 a { color: inherit; text-decoration: none }
.campaign h2 a::after { content: ""; position: absolute; inset: 0 }

/* One campaign */
.campaign-head { display: flex; align-items: start; gap: 1.5rem }
.campaign-tab { --gap: 1.5rem }
.settled { display: grid; grid-template-columns: minmax(0, 1fr); gap: 1rem; margin-bottom: 1rem; padding: 0; border: 0 }
.taken ul, .spared ul { margin-block: 0.5rem 0 }
.round-choice { max-width: 12rem }
.method p { max-width: 44rem }
tr:has(.own) { --row-background: var(--selected) }
.overview { display: flex; flex-wrap: wrap; align-items: start; gap: 1.5rem 2.5rem }
.overview > .tasks { flex: 1 1 21rem }
.overview > .stack { flex: 100 1 42rem; min-width: 0 }
.tasks { display: grid; gap: 1rem }
.tasks:empty { display: none }
.task { display: flex; flex-direction: column; gap: 1rem; max-width: none }
.task > footer { display: flex; flex-wrap: wrap; justify-content: start; align-items: center; gap: 0.75rem 1rem; margin-top: auto; padding: 0; border: 0 }
.task.to-do { border-color: var(--ring); box-shadow: 0 0 0 3px var(--selected) }
.handovers { grid-template-columns: repeat(auto-fill, minmax(min(20rem, 100%), 1fr)); margin: 0; padding: 0; list-style: none }
.handover { --gap: 0.5rem; margin: 0 }
.handover h3, .correction h3 { font-size: 1.15rem }
.card :is(h2, h3) { text-wrap: wrap } /* The look would balance the lines, and so break the first one early. */
.directions { white-space: pre-line; overflow-wrap: anywhere }
.progress { display: grid; gap: 0.5rem }
.progress > *, .handover .stack > * { margin: 0 }
progress { width: 100% }
.copies-fields { display: grid; grid-template-columns: repeat(2, minmax(0, 11rem)); gap: 1rem }
.copies-fields > select { align-self: end }
.copies-fields > select + * { grid-column: 1 / -1 } /* Its message, and "Keep mine". */
.corrections { grid-template-columns: repeat(auto-fill, minmax(min(26rem, 100%), 1fr)) }
.late-count, .next-round { max-width: 40rem }
.sparing { --gap: 0.5rem }
.task > .alert { margin: 0 }

.regular { --edition: var(--regular) }
.large_print { --edition: var(--large-print) }
.edition::before { content: ""; display: inline-block; width: 0.4em; height: 0.85em; margin-inline-end: 0.45em; border-radius: 1.5px; background: var(--edition); vertical-align: -0.05em }

@media (max-width: 40rem) {
  h1 { font-size: 1.6rem }
  .campaign-head { --cover-size: 0.5rem; gap: 1rem }
  .campaign { --cover-size: 0.6rem }
}

/* Partners */
.partner-link { display: inline-flex; align-items: center; vertical-align: top; gap: 0.5rem; color: inherit; font-weight: 500; text-decoration: none }
.partner-link:hover { text-decoration: underline }
.partner-link svg { flex: none; color: var(--muted-foreground) }
.short-form [role=combobox] { width: 100% }
.facts { display: grid; grid-template-columns: repeat(auto-fit, minmax(min(16rem, 100%), 1fr)); gap: 1rem }
.facts dd { margin: 0; white-space: pre-line; overflow-wrap: anywhere }

/* Signing in */
.sign-in { width: 100%; max-width: 24rem; margin-inline: auto }
.signed-out { visibility: hidden }
.sign-in-again { width: 26rem; border: 0; background: none; box-shadow: none }
.sign-in-again[open] { display: grid; gap: 1rem }
.sign-in-again > .row { order: -1 }
.sign-in-again::backdrop { background: var(--background) }
fieldset[name=code] { display: contents }

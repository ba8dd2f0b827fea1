@import "stet/look";

/* The page is ink on paper, like a call sheet. Color is kept for what an owner needs. */
@palette { color: #b45309; gray: warm; buttons: ink }

:root {
  --radius: 0.5rem;
  --font-heading: "Iowan Old Style", Charter, Georgia, serif;
  --clapper: repeating-linear-gradient(120deg, #1c1917 0 1.5rem, #f5f0e6 1.55rem 3rem, #1c1917 3.05rem);
}

.tone-danger { --tone-color: light-dark(#b42318, #ff8f85); --tone-fill: #e5675a }
.tone-warning { --tone-color: light-dark(#9a5b00, #f5b94e); --tone-fill: #edb24f }
.tone-success { --tone-color: light-dark(#19703f, #6fd39a); --tone-fill: #56b581 }

/* Signing in */
.lobby { max-width: 27rem; margin-inline: auto; padding: 12vh 1rem 2rem }
.slate { position: relative; padding-block-start: 3.5rem; overflow: hidden }
.slate::before { content: ""; position: absolute; inset: 0 0 auto; height: 2rem; background: var(--clapper); border-block-end: 3px solid #1c1917 }
.signed-out { visibility: hidden }
.sign-in-again { width: 26rem; border: 0; background: none; box-shadow: none }
.sign-in-again[open] { display: grid; gap: 1rem }
.sign-in-again > .row { order: -1 }
.sign-in-again::backdrop { background: var(--background) }

/* Layout and forms */
.with-aside { display: grid; grid-template-columns: minmax(0, 1fr); gap: 2rem; align-items: start }
@media (width > 60rem) { .with-aside { grid-template-columns: minmax(0, 1fr) 19rem } }
.stats { margin-block-end: 1rem }
.totals { display: flex; flex-wrap: wrap; gap: 1rem 1.5rem }
.totals > div { flex: 1 0 8rem; min-width: max-content }
.totals dd { font-size: 1.5rem }
.settings { max-width: 32rem }
.form-dialog { width: 32rem }
.form-dialog form > :is(p, ul) { margin-block: 0 }
.field { display: grid; gap: 0.35rem }
.field > small { margin: 0 }

/* The list of owners */
.reel {
  --holes: repeating-linear-gradient(90deg, transparent 0 5px, #d6d0c4 5px 10px, transparent 10px 12px);
  display: flex; height: 2.75rem; padding: 0.75rem 0.25rem; border-radius: 0.25rem;
  background: var(--holes) 0 4px / 100% 4px no-repeat, var(--holes) 0 calc(100% - 4px) / 100% 4px no-repeat, #292524;
}
.reel > span { flex: 1; background: var(--tone-fill); box-shadow: inset -1px 0 #292524 }

.tiles { display: grid; grid-template-columns: repeat(auto-fit, minmax(6.5rem, 1fr)); gap: 0.6rem; height: auto; border: 0; box-shadow: none; overflow: visible }
.tiles > [role=tab] {
  display: grid; place-content: start; gap: 0; height: auto; margin: 0; padding: 0.7rem 0.9rem;
  border: 1px solid var(--border); border-radius: var(--radius); background: var(--card);
  text-align: start; white-space: normal;
}
.tiles > [aria-selected=true] { border-color: var(--foreground); box-shadow: 0 0 0 1px var(--foreground) }
.tiles strong { color: var(--tone-color, var(--foreground)); font-size: 1.75rem; line-height: 1.2 }

@media (width <= 40rem) {
  .tiles { display: flex; flex-wrap: wrap; gap: 0.4rem }
  .tiles > [role=tab] { display: flex; flex: auto; gap: 0.4rem; align-items: baseline; padding: 0.55rem 0.7rem }
  .tiles strong { font-size: 1.1rem }
}

.owner-link { display: grid; overflow-wrap: anywhere; min-width: 9rem }
.owner-link small { font-weight: normal }
.story { display: flex; flex-wrap: wrap; gap: 0.2rem }
.legend { --gap: 0.5rem 1.25rem }
.legend small { display: flex; gap: 0.4rem; align-items: center }
:is(.story, .legend) .mark { width: 1.65rem; height: 1.65rem }

/* An owner's file */
.next-step {
  display: flex; flex-wrap: wrap; gap: 0.75rem; align-items: center;
  margin-block-end: 0.75rem; padding: 1.1rem 1.25rem;
  border: 1px solid color-mix(in srgb, var(--tone-color) 30%, transparent); border-radius: var(--radius);
  background: color-mix(in srgb, var(--tone-color) 8%, var(--card));
}
.next-step > [role=status] { flex: 1 1 20rem }
.next-step > [role=status] h2 { color: var(--tone-color); margin-block-end: 0.25rem }

.balance { --gap: 0.75rem }
.card.balance { margin-block-end: 0.75rem }
dialog .balance { padding: 0.75rem; border-radius: var(--radius); background: var(--muted) }
.headline { margin: 0; font: bold 1.25rem var(--font-heading) }
dialog .headline { font-size: 1.05rem }
.sums { display: flex; flex-wrap: wrap; gap: 0.5rem 2rem; margin: 0 }
.sums dt { color: var(--muted-foreground); font-size: 0.875em }
.sums dd { margin: 0; font-variant-numeric: tabular-nums }

.facts { display: block }
.facts dt { display: flex; gap: 0.4rem; align-items: center; color: var(--muted-foreground); font-size: 0.875em }
.facts dd { margin: 0.15rem 0 0.9rem; overflow-wrap: anywhere }
.facts dd:last-child { margin-block-end: 0 }

.mark {
  display: inline-grid; place-items: center; flex: none; width: 2rem; height: 2rem; border-radius: 50%;
  color: var(--tone-color, var(--muted-foreground));
  background: color-mix(in srgb, currentColor 14%, var(--background));
}

.timeline { display: block; margin: 0; padding: 0; list-style: none }
.timeline > li { display: grid; grid-template-columns: 6rem 2rem minmax(0, 1fr); column-gap: 0.85rem; margin: 0 }
.timeline > li:not(:last-child)::before { content: ""; grid-area: 1 / 2; justify-self: center; border-inline-start: 2px solid var(--border) }
.timeline > li > time { grid-area: 1 / 1; line-height: 2rem; text-align: end; color: var(--muted-foreground); white-space: nowrap }
.timeline > li > .mark { grid-area: 1 / 2 }
.entry { display: grid; gap: 0.3rem; padding-block-end: 1.5rem; overflow-wrap: anywhere }
.entry > .row { min-height: 2rem; --gap: 0.5rem }
.entry h3 { font-family: var(--font-sans); font-size: 1em }
.settlement { justify-content: space-between; flex-wrap: nowrap; margin-block-start: 0.25rem; padding: 0.5rem 0.75rem; border-radius: var(--radius); background: var(--muted) }
.settlement small { display: block }
.voided > p, .voided > .row > h3 { color: var(--muted-foreground); text-decoration: line-through }
.entry > *, .settlement p { margin-block-end: 0 }
.entry .uploads:not(:has(li)) { margin: 0 }
.entry-buttons { display: flex; flex: none; margin-inline-start: auto }
.quiet:not(:hover) { color: var(--muted-foreground) }
.files { --gap: 0.5rem }
.file { display: flex; gap: 0.25rem; align-items: center; padding: 0.25rem 0.4rem; border: 1px solid var(--border); border-radius: var(--radius); background: var(--card) }
.file a { display: flex; gap: 0.5rem; align-items: center }
.words { white-space: pre-line }
@media (width <= 40rem) {
  .reports { display: grid; grid-template-columns: repeat(3, auto); width: 100% }
  .reports > button { flex-direction: column; height: auto; padding: 0.6rem 0.4rem }
  .timeline > li { grid-template-columns: 2rem minmax(0, 1fr) }
  .timeline > li:not(:last-child)::before, .timeline > li > .mark { grid-area: 1 / 1 / 3 }
  .timeline > li > time { grid-area: 1 / 2; text-align: start }
}

/* The release form and the statement */
.covered { overflow-wrap: anywhere }
/* As a grid, this would print its last lines over a table that runs on to more sheets. */
.paper {
  display: block; width: 100%; max-width: 46rem; margin-inline: auto; padding: clamp(1.25rem, 6vw, 4rem);
  background: white; color: #1c1917; font: 1.05rem / 1.5 var(--font-heading);
  overflow-wrap: anywhere; /* One long word, such as a link, would push the rest off the sheet. */
}
.paper > * { margin: 0 }
.paper > * + * { margin-block-start: 1.25rem }
.paper h1 { padding-block-end: 0.75rem; border-block-end: 2px solid }
.paper dl { display: grid; grid-template-columns: 7rem 1fr; gap: 0.25rem; align-items: baseline }
.paper :is(dt, dd) { margin: 0; font-size: 1em }
.signatures { display: grid; grid-template-columns: 2fr 2fr 1fr; gap: 1.5rem; padding-block-start: 4rem; break-inside: avoid }
.signatures > span { border-block-start: 1px solid; font-size: 0.875em }
.statement :is(th, td) { vertical-align: baseline }
.statement :is(th, td):not(.words) { white-space: nowrap }
.statement .words { width: 100% }
@media screen { .paper { box-shadow: 0 1px 8px #0002 } }
@media print { .screen-only, .shell > header { display: none } }

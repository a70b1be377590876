@import "stet/look";

/* The orange of a rescuer's overalls, on coal. */
@palette { color: #c2410c; gray: warm }

:root { --radius: 0.4rem; --font-size: 15px }

.sign-in { width: 100%; max-width: 24rem; margin-inline: auto }
.signed-out { visibility: hidden }
.sign-in-again { width: 26rem; border: 0; background: none; box-shadow: none }
.sign-in-again[open] { display: grid; gap: 1rem }
.sign-in-again > .row { order: -1 }
.sign-in-again::backdrop { background: var(--background) }

/* The frame */
.entrance { max-width: 26rem; margin-inline: auto; padding: 8vh 1rem 2rem }
.entrance > header { display: grid; gap: 0.4rem; justify-items: center; margin-bottom: 0.5rem; text-align: center }
.entrance > header svg { width: 4rem; height: 4rem; padding: 0.8rem; border-radius: 1rem; background: var(--primary); color: var(--primary-foreground) }
.entrance > header strong { font-size: 1.75rem }
.entrance h1, .refusal h1 { font-size: 1.25rem }
a.account { flex-wrap: nowrap; color: inherit; text-decoration: none; --gap: 0.5rem }
a.account .name { max-width: 10rem; overflow: hidden; text-overflow: ellipsis; white-space: nowrap }

@media (width < 72rem) { a.account .name { display: none } }
@media (40rem < width < 62rem) { .brand span { display: none } }

/* A list of pages, beside the one that's open */
.outline > header { align-items: stretch; gap: 0.75rem }
.outline ul { margin-inline: -0.5rem; padding: 0; list-style: none }
.outline li a { display: flex; gap: 0.625rem; align-items: center; padding: 0.45rem 0.5rem; border-radius: var(--radius); color: inherit; text-decoration: none }
.outline li a:is(:hover, [aria-current]) { background: var(--muted) }
.outline li a[aria-current] .page-number { border-color: var(--primary); background: var(--primary); color: var(--primary-foreground) }
.split > article > :is(form, .alert), .panel > .alert { max-width: none }
.title { flex: 1; min-width: 0; overflow-wrap: anywhere }
.struck { color: var(--muted-foreground); text-decoration: line-through }
.page-text { min-height: 16rem; max-height: none }
.type-notice { position: sticky; top: 0; z-index: 1 }
.type-notice > .alert { max-width: none; margin-bottom: 0.5rem }
.alert.place-notice { max-width: none; margin-top: 0.5rem }
.unsaved > :not(:empty) { max-height: 40vh; overflow: auto; padding: 1rem 1.5rem; background: var(--muted) }

.page-number {
  display: inline-block;
  flex: none;
  min-width: 2.75rem;
  padding: 0.1rem 0.4rem;
  border: 1px solid var(--border);
  border-radius: 0.25rem;
  background: var(--card);
  font-weight: 700;
  font-variant-numeric: tabular-nums;
  text-align: center;
}

/* Revisions */
.change > header h3 { margin: 0 }
.change details { border: 0 }
.change summary { color: var(--muted-foreground) }
.timeline { display: grid; padding: 0; list-style: none }
.timeline > li { position: relative; margin: 0 0 0 0.5rem; padding: 0 0 2rem 1.75rem; border-left: 2px solid var(--border); --gap: 0.4rem }
.timeline > li:last-child { border-color: transparent }
.timeline > li::before { content: ""; position: absolute; top: 0; left: calc(-0.7rem - 1px); width: 1.4rem; height: 1.4rem; border: 0.3rem solid var(--background); border-radius: 50%; background: var(--muted-foreground) }
.timeline > li:first-child::before { background: var(--primary) }
.timeline p { max-width: 45rem; overflow-wrap: anywhere }

/* Binders */
.stats { margin-bottom: 1.5rem }
.cell-lines > :not(:first-child) { display: block; margin-top: 0.15rem }
.cell-lines .row-link { font-weight: 600 }
.contents > li { flex-wrap: wrap }
.contents .title:has(+ .badge) { min-width: 8rem }
.last-inspection { margin: 0; --gap: 0.4rem }
.track { white-space: nowrap }
.track > span { display: inline-block; width: 0.6rem; height: 0.9rem; margin-left: 3px; border-radius: 2px; vertical-align: middle; print-color-adjust: exact }
.track .held { background: light-dark(#15803d, #4ade80) }
.track .missed { border: 1.5px solid var(--destructive) }
.shelf { display: grid; gap: 1.25rem; grid-template-columns: repeat(auto-fill, minmax(min(20rem, 100%), 1fr)) }
.cover { border-left: 1rem solid #15803d; color: inherit; text-decoration: none; overflow-wrap: anywhere; --gap: 0.75rem }
.cover.is-behind { border-left-color: var(--primary) }
.cover:hover { box-shadow: 0 3px 12px #0002 }
.cover strong { color: var(--primary-text) }

/* A swap list */
.panel > * + *, .instructions > * + * { margin-top: 1rem }
@media screen { .preview-warning + * { margin-top: 0 } }
.instructions { padding: 0; list-style: none }
.confirmation { position: sticky; bottom: calc(var(--look-bars) - 2.5rem); padding-block: 0.75rem; box-shadow: 0 4px 20px #0003 }
.confirmation label { flex: 1 1 6rem; max-width: 14rem }
.panel > h3 { margin-top: 2rem }
.glance { display: grid; gap: 1rem; grid-template-columns: repeat(auto-fit, minmax(10rem, 1fr)) }
.glance > div { align-content: start; padding: 0.9rem 1rem; border-radius: var(--radius); --gap: 0.4rem }
.glance h3 { flex-basis: 100% }
.glance .out { background: light-dark(#fde8e6, #361714) }
.glance .in { background: light-dark(#e3f5e6, #122b1a) }

@media screen {
  main.binder { max-width: 56rem; margin-inline: auto }
}

/* An inspection */
form.inspection, .binder > .alert, .inspection .alert { max-width: none }
.inspection .alert { flex-basis: 100%; flex-wrap: wrap; align-items: center; margin: 0 }
.entry { flex-wrap: wrap; align-items: center; padding-inline: 0.5rem }
.entry.differs { background: light-dark(#fde8e6, #361714) }
.entry .title { flex-basis: min(14rem, 50%) }
.entry select { width: auto; margin-left: auto } /* as wide as its longest choice */
.entry input { width: 9rem }
.entry output { flex: 1 1 12rem; overflow-wrap: anywhere }
.entry > .meaning { flex-basis: 100% }
.stray { align-items: end }
.inspection .form-error { scroll-margin-bottom: 5rem } /* clear of a phone's menu bar */

/* Paper */
.print-only { display: none }

@media print {
  :root { --background: white }
  .screen-only { display: none }
  .print-only { display: block; margin: 0 }
  .print-only > * { break-before: page }
  .preview-warning { max-width: none; padding: 0.75rem 1rem; border: 3px solid; font-size: 1.1rem; font-weight: 700 }
  .instructions > * + * { margin-top: 0 }
  main, main > article { padding: 0 }
}

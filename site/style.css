@import "stet/look";

@palette { color: #24508f; gray: warm }

:root {
  --font-heading: "Iowan Old Style", "Palatino Linotype", Palatino, "Liberation Serif", serif;
  --font-hebrew: "Frank Ruehl CLM", FrankRuehl, David, "Times New Roman", serif;
  --paper: light-dark(#f7f1e3, #0c0b0a);
  --sheet: var(--background);
  --rule: light-dark(#dfd4bb, #383530);
  --gold: light-dark(#b98a2e, #d6ac58);
  --night: #101c33;
  --gutter: clamp(0.75rem, 3vw, 2rem);
}

/* Each claimant has one color all over the page. */
.who-0 { --who: #efb548 }
.who-1 { --who: #55b9e0 }
.who-2 { --who: #ef8271 }
.who-3 { --who: #72c791 }
.who-4 { --who: #b49df0 }
.who-5 { --who: #f09cc8 }
.who-6 { --who: #c3c95a }
.who-7 { --who: #a9b6c8 }

html, body { background: var(--paper) }
h1, h2, h3 { font-family: var(--font-heading); font-weight: 600; letter-spacing: 0 }
p { margin: 0 }
[lang="he"] { font-family: var(--font-hebrew) }
#top, #casebook { outline: none; scroll-margin-top: 1.25rem }

main {
  display: flex;
  flex-direction: column;
  gap: 0.5rem;
  max-width: 82rem;
  margin-inline: auto;
  padding: 1.25rem var(--gutter) 3rem;
}

.masthead { display: flex; align-items: end; justify-content: space-between; gap: 2rem }
.masthead h1 { font-size: clamp(1.7rem, 4vw, 2.4rem); line-height: 1.15 }
.masthead hgroup p { font-size: 1rem }

.epigraph { display: grid; flex: none; text-align: end }
.epigraph span { color: var(--primary-text); font-size: 1.6rem; text-align: start }
.epigraph small { color: var(--muted-foreground); font: italic 0.95rem var(--font-heading) }

@media (width < 56rem) {
  .epigraph { display: none }
}

.chapter { display: flex; flex-direction: column; gap: 1rem; margin-top: 2.5rem }
/* A control that gets the focus has to clear the estate's bar, which would otherwise cover it. */
.chapter :is(button, [role="tabpanel"]) { scroll-margin-top: 7.5rem }
.chapter > hgroup h2 { font-size: 1.6rem }
.chapter > hgroup p { max-width: 64rem; font-size: 0.95rem }

.sheet {
  display: flex;
  flex-direction: column;
  gap: 0.75rem;
  min-width: 0;
  padding: 1rem 1.15rem;
  border: 1px solid var(--rule);
  border-radius: 0.9rem;
  background: var(--sheet);
}

.sheet h3 { font-size: 1.2rem; overflow-wrap: anywhere }

/* Toasts are a column, and wrap, so that a long name can't push Undo off the screen. */
.toasts:popover-open { display: flex; flex-direction: column; gap: 0.5rem }
.toast { margin: 0; overflow-wrap: anywhere }

/*
 * In these two rules, `button ~ button` stands for an offer of Undo. Stet gives a toast no class of
 * ours, but each has a button that dismisses it, and only an offer has a second.
 *
 * Offers go at the foot of the list, where a notice that goes first can't move them.
 */
.toast:has(button ~ button) { order: 1 }

/*
 * However many notices there are, the list grows upward, so an offer stays on the screen. Stet sets
 * the list's max-height in its style attribute, which only `!important` outranks.
 */
.toasts:has(button ~ button) { max-height: none !important }

/* Stet's own notices, as for a refused claim, stand above the toasts so that they don't cover Undo. */
.toasts:has(.toast) { anchor-name: --toasts }
#notices { bottom: calc(anchor(--toasts top, 0.5rem) + 0.5rem) }

@supports not (anchor-name: --toasts) {
  #notices { inset-block: 1rem auto }
}

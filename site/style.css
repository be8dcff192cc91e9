@import "stet/look";

@palette { color: #2f9e77; gray: cool }

:root {
  --font-heading: "Iowan Old Style", "Palatino Linotype", Palatino, Georgia, "Liberation Serif", serif;
}

.game {
  display: grid;
  grid-template: auto 1fr / minmax(0, 1fr);
  height: 100dvh;
  background:
    radial-gradient(70% 70% at 8% 0%, #232a5c, transparent),
    radial-gradient(60% 70% at 95% 100%, #2b1742, transparent),
    #080b1c;
}

.game > header,
.game > footer {
  display: flex;
  flex-wrap: wrap;
  align-items: center;
  justify-content: space-between;
  gap: 0.5rem 1.5rem;
  padding: 0.75rem clamp(0.75rem, 2.5vw, 2rem);
}

nav {
  display: flex;
  flex: 1;
  justify-content: end;
}

h1 {
  flex: 1;
  margin: 0;
  font-size: clamp(1.2rem, 2.4vw, 1.75rem);
  white-space: nowrap;
}

h1 em {
  color: #8ff0c8;
  font-weight: 400;
}

.scores {
  display: flex;
  flex-wrap: wrap;
  justify-content: center;
  gap: 0.25rem 2rem;
}

.score {
  display: flex;
  gap: 2rem;
  margin: 0;
  text-align: center;
}

.score dt {
  color: var(--muted-foreground);
  font-size: 0.75rem;
  font-weight: 400;
}

.score dd {
  margin: 0;
  font: 600 1.6rem / 1.1 var(--font-heading);
  font-variant-numeric: lining-nums tabular-nums;
}

.score small {
  color: var(--muted-foreground);
  font-size: 0.6em;
  font-weight: 400;
}

/* It always has room for its longest text, so that the hole doesn't change size. */
.tip {
  display: grid;
  place-content: center;
  width: 100%;
  min-height: 1lh;
  margin: 0;
  color: #e6f4ec;
  font: italic 1.2rem / 1.25 var(--font-heading);
  text-align: center;
}

dialog.paper {
  --background: #f7f1e1;
  --card: #f7f1e1;
  --popover: #f7f1e1;
  --secondary: #e9e0c6;
  --border: #d9d0b6;
  --muted: #eee6d0;
  --accent: #eee6d0;

  width: min(46rem, 100vw - 1rem);
  max-width: none;
  max-height: calc(100dvh - 1.5rem);
  padding: 1rem clamp(1rem, 3vw, 1.75rem) 0;
  border: 0;
  border-top: 0.5rem solid #17705a;
  background: var(--background);
  color: #26352f;
}

dialog.paper:has(.holes) { width: min(64rem, 100vw - 1rem) }
dialog.paper:has(.waiting) { width: min(28rem, 100vw - 1rem) }
dialog.paper:has(.challenge) { width: min(32rem, 100vw - 1rem) }
dialog.paper::backdrop { background: #04061299 }

/* The buttons stay in view while a long card scrolls. */
.paper > footer {
  position: sticky;
  bottom: 0;
  z-index: 3;
  margin-block: 0;
  padding-block: 1.5rem 1rem;
  background: linear-gradient(transparent, var(--background) 1.25rem);
}

/* The list of other rounds goes under the buttons, and scrolls by itself. */
dialog.paper:has(.other-rounds) { display: flex; flex-direction: column }
.paper:has(.other-rounds) > footer { position: static; padding-block: 0 0.5rem }

.paper .close {
  position: absolute;
  inset: 0.75rem 0.75rem auto auto;
}

.paper hgroup { margin: 0 2rem 0.75rem 0 }
.paper :is(td, th) { height: auto; padding: 0.25rem 0.5rem }
.paper hgroup h2 { margin: 0; font: 700 clamp(1.7rem, 5vw, 2.4rem) / 1.15 var(--font-heading) }

.stage { anchor-name: --hole }
.controls { anchor-name: --controls }

/* Notices have the room between the header and the buttons, and pile up from its foot. If they
   don't all fit, the longest gives way, and its words scroll. */
.toasts {
  --foot: anchor(--hole bottom);
  --toasts-inset: anchor(--hole top) 0.75rem calc(var(--foot) + 0.5rem);

  display: grid;
  grid-auto-rows: minmax(0, max-content);
  gap: 0.25rem;
  place-content: end;
  justify-items: end;
  width: auto;
  height: auto;
  max-height: none !important; /* The widget sets one on the element itself. */
}

/* A small hole has no room to spare, so there a notice lies over the readings first. */
@media (max-width: 48rem), (max-height: 30rem) {
  .toasts { --foot: anchor(--controls top) }
}

@supports not (anchor-name: --hole) {
  .toasts { --toasts-inset: 33dvh 0.75rem 4.5rem }
}

/* A notice may have a challenge's link in it, which is one long word. */
.toast {
  margin: 0;
  padding-block: 0;
  font-size: 0.875rem;
  line-height: 1.25;
  overflow-wrap: anywhere;
}

.toast > span { max-height: 100%; padding-block: 0.5rem; overflow-y: auto }

/* These are the blank button that notifying.stet asks for, and the hint about its key. */
.toast > :is(button:empty, kbd) { display: none }

/* A press goes through a notice to the hole, but never to a sheet or a question. */
.toasts { pointer-events: none }
.toast-dismiss, dialog .toast { pointer-events: auto }

/* A rival's score needs more room, so the scores get their own row sooner. */
@media (max-width: 68rem) {
  .scores:has(.standing) { order: 1; width: 100% }
}

@media (max-width: 48rem) {
  .game > header { gap: 0.25rem 0 }
  .scores { order: 1; width: 100% }
  .score { justify-content: space-evenly; width: 100% }
  .tip { min-height: 2lh; font-size: 1rem }
}

@media (max-width: 34rem) {
  h1 { font-size: clamp(0.95rem, 4.8vw, 1.2rem) }
  .course { padding-inline: 0.5rem }
  .course span { display: none }
}

/* This is for a phone on its side. */
@media (max-height: 30rem) {
  .game > header, .game > footer { gap: 0.15rem 0.5rem; padding-block: 0.25rem }
  .game > header:has(.standing) :is(h1, .course span) { display: none }
  .game > header .scores { order: 0; column-gap: 1rem; width: auto }
  .score { gap: 1rem; width: auto }
  .score dd { font-size: 1.1rem }
  .tip { min-height: 1lh; font-size: 0.95rem }
}

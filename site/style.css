@import "stet/look";

@palette { color: #f4876e; gray: cool }

:root {
  --font-heading: ui-rounded, "Arial Rounded MT Bold", "Trebuchet MS", system-ui, sans-serif;
  --salmon: #f9a58f;
  --slime: #a9e07a;
  --chalk: #e6f1ee;
  --faint: #9dbcbd;
  --board: #143740;
}

body, main { background: #0b242b; color: var(--chalk) }

/* A window gets just one of three layouts. The rules from here on are the wide one, and the other
   two are at the end.

                       under 41rem    41 to 58rem    58 to 60rem    over 60rem
     over 30rem high   one column     one column     wide           wide
     30rem or less     one column     sideways       sideways       wide

   The wide layout needs 55rem: 36 for the stall, 16 for the boards and 3 for the gaps. Breaking at
   58 leaves room for a scroll bar too. The sideways one is for phones from 667 by 375 pixels to 956
   by 440, and 41, 60 and 30rem, which are 656, 960 and 480 pixels, lie just outside those. */

/* Wide: the stall is as large as it can be while everything still fits in the window. */
main {
  display: grid;
  grid-template-columns: minmax(0, max(36rem, (100dvh - 13.25rem) * 1400 / 740)) 16rem;
  gap: 0.75rem 1rem;
  place-content: center;
  min-height: 100dvh;
  padding: 0.75rem 1rem;
}

main > header { grid-column: 1 / -1; display: flex; align-items: center; gap: 0.5rem }
hgroup { display: flex; flex: 1; flex-wrap: wrap; align-items: baseline; gap: 0 1rem }
h1 { color: var(--salmon); font-size: 1.7rem }
hgroup p { margin: 0; color: var(--faint) }

.stage { display: grid; border-radius: 14px 14px 0 0; overflow: hidden }
.stage canvas { grid-area: 1 / 1; width: 100% }
#stall { cursor: grab; touch-action: none; user-select: none; outline-offset: -3px }

/* There's room for two lines, so that a longer hint doesn't move the stall under the pointer. */
.advice {
  align-content: center;
  min-height: 3.25rem;
  margin: 0;
  padding: 0.25rem 1rem;
  font-size: 0.95rem;
  line-height: 1.35;
  border-radius: 0 0 14px 14px;
  background: #fff4e2;
  color: #15323b;
  text-align: center;
}

.advice strong { color: #b23f31 }

aside { display: flex; flex-direction: column; gap: 0.75rem }
.tricks, .show, .receipt { flex: 1 }

.board {
  display: flex;
  flex-direction: column;
  gap: 0.5rem;
  padding: 0.8rem 1rem;
  border-radius: 14px;
  background: var(--board);
  font-variant-numeric: tabular-nums;
}

.board h2, .board dl > div { display: flex; align-items: baseline; justify-content: space-between }
.board h2 { font-size: 1.1rem }
.board h2 span { color: var(--salmon); font-size: 0.95rem }
.board dl { display: block; margin: 0 }
.board dt { color: var(--faint); font-size: 0.85rem }
.board dd { margin: 0; font-weight: 600 }

.tricks ul { display: grid; flex: 1; margin: 0 -0.5rem; padding: 0; list-style: none }
.tricks li { display: grid; margin: 0 }
.tricks button { display: flex; justify-content: start; align-items: center; gap: 0.6rem; padding: 0.2rem 0.5rem; border-radius: 8px }
.tricks button:hover { background: #ffffff12 }
.tricks button[aria-pressed="true"] { background: #f9a58f26; color: var(--salmon); font-weight: 600 }
.tricks .done { color: var(--faint) }
.tricks .done svg { color: var(--slime) }

.board.start { flex-direction: row; align-items: center; justify-content: space-between; padding-block: 0.6rem }
.start dl > div { display: block; line-height: 1.2; text-align: end }

.board.show { padding: 0.7rem }
.board .figures { display: flex; justify-content: space-between; padding-inline: 0.3rem }
.board .figures > div { display: block }
.figures dd { font-size: 1.2rem; line-height: 1.2 }
#clock { color: var(--salmon) }
.show footer { display: flex; align-items: center; justify-content: space-between; margin-top: auto; padding-left: 0.3rem }
.end-show { border-color: #ffffff40; background: #1d4b57 }
.show footer dl > div { display: block; font-size: 0.85rem; line-height: 1.2 }

/* There's always room for three, so that nothing moves as they come and go. */
.queue { display: grid; grid-auto-rows: 4.75rem; gap: 0.35rem; height: 14.95rem; margin: 0; padding: 0; list-style: none }
.queue li { display: flex; margin: 0; border-radius: 10px; background: #fff4e2; color: #15323b; overflow: hidden }
.queue .nobody { place-content: center; align-items: center; background: #ffffff0d; color: var(--faint) }
.queue .portrait { flex: none; width: 3.6rem; height: 100%; background: #cbe8f3 }
.request { display: grid; flex: 1; grid-template-columns: 1fr auto; align-content: space-between; padding: 0.3rem 0.45rem 0.35rem; font-size: 0.85rem; line-height: 1.2; white-space: nowrap }
.request span { display: flex; align-items: center; gap: 0.25rem }
.request svg { width: 0.95rem; height: 0.95rem }
.request .stunt, .request progress { grid-column: 1 / -1 }
.request .tip, .request .patience { justify-self: end }
.request .tip { font-size: 1rem }
.request .wet { color: #17608f; font-weight: 600 }
.request .dry { color: #85490c; font-weight: 600 }
.request .need { color: #b23f31 }
.request .suits { color: #1d6b36 }
.request progress { width: 100%; height: 0.25rem; background: #15323b26 }

.leaving { display: flex; gap: 0.35rem; height: 4.5rem; overflow: hidden }
.leaving p { display: flex; flex: 0 1 8.5rem; align-items: center; gap: 0.3rem; min-width: 0; margin: 0; color: var(--slime); font-size: 0.85rem; font-weight: 600; line-height: 1.2 }
.leaving:has(p:nth-child(3)) p { flex-direction: column; gap: 0; white-space: nowrap }
.leaving .cross { color: var(--salmon) }
.leaving .portrait { width: auto; height: 100%; min-height: 0; border-radius: 10px; background: currentColor }

@media (prefers-reduced-motion: no-preference) {
  .queue li, .leaving p { animation: step-in 0.3s ease-out }
}

@keyframes step-in { from { opacity: 0; translate: -0.5rem } }

.board.receipt { background: #fff4e2; color: #15323b }
.receipt header, .receipt li { display: flex; align-items: center; justify-content: space-between; gap: 0.5rem; margin: 0 }
.receipt h2, .board.receipt dt { color: inherit }
.receipt button { border: 0; background: var(--board); color: var(--chalk) }
.receipt p, .receipt ol { flex: 1 1 8.5rem; min-height: 0; margin: 0; padding: 0.4rem 0; border-block: 1px dashed #15323b80; font-size: 0.85rem }
.receipt ol { contain: size; overflow-y: auto; scrollbar-width: thin; scrollbar-color: #15323b transparent }
.receipt .takings :is(dt, dd) { font-size: 1.2rem; font-weight: 700 }

.fish { --swatch: var(--slime) }
.mitts { --swatch: #ffc933 }
.paper { --swatch: #f7ecd2 }
.bin { --swatch: #7f9aa3 }
.shares { display: flex; height: 0.7rem; border-radius: 1rem; background: #0b242b; overflow: hidden }
.shares div { background: var(--swatch); transition: flex-grow 0.2s }
.board .dabs { display: grid; grid-auto-flow: column; grid-auto-columns: 1fr }
.board .dabs > div { display: block; white-space: nowrap }
.dabs dt::before { content: "● " / ""; color: var(--swatch) }
.dabs dd { font-size: 1.2rem }

.toolbar { display: flex; flex-wrap: wrap; align-items: center; gap: 0.6rem 1.5rem; margin-top: 0.75rem }
.toolbar button { min-width: 11.5rem; height: 2.75rem }
.toolbar label { flex: 1 1 6rem; gap: 0.15rem }
.toolbar label span { display: flex; justify-content: space-between; color: var(--faint) }
.toolbar label b { color: var(--chalk); font-variant-numeric: tabular-nums }
.toolbar input { width: 100%; min-width: 0 }
.toolbar .squeeze { display: none; touch-action: none; user-select: none; -webkit-user-select: none }

/* Where room is short, these two share the space of one, so that the toolbar gets no taller. */
.paper-buttons { container-type: inline-size; display: flex; flex: 20 1 11.5rem; gap: 0.4rem; max-width: 21.5rem }
.paper-buttons button { flex: 2; min-width: 0; padding-inline: 0.3rem; border-color: #ffffff26; background: var(--board) }
.paper-buttons .swap { flex: 3 }
.paper-buttons button:hover { background: #1d4b57 }
.paper-buttons [aria-disabled="true"] { opacity: 0.4; cursor: not-allowed }

@container (max-width: 21rem) {
  .paper-buttons button { font-size: 0.9rem; line-height: 1.1; white-space: normal }
  .paper-buttons svg { display: none }
}

@media (any-pointer: coarse) {
  .toolbar .squeeze { display: inline-flex }
}

.help { width: 62rem; background: var(--board) }
.help .topics { display: grid; grid-template-columns: 5fr 3fr; gap: 1.5rem 2.5rem }
.help h2 { margin-bottom: 0.4rem }
.help p + p { margin-top: 0.75rem }

/* The button has the focus, so it stays in view, or the help would open scrolled to its end. */
.help footer { position: sticky; bottom: 0; background: var(--board); box-shadow: 0 1rem 0 1.5rem var(--board) }
.help p, .help dt { color: var(--chalk); font-size: inherit }
.help dl { display: grid; gap: 0; margin-block: 0.75rem 0 }
.help dl + dl { margin-top: 0 }
.help dl > div { display: flex; justify-content: space-between; gap: 1rem; padding: 0.3rem 0; border: 0 }
.help dd, .help kbd { margin: 0; color: var(--salmon); font-size: inherit; text-align: end }

/* The help covers the page, so it only goes by the width, whatever the layout under it. */
@media (width <= 58rem) {
  .help .topics { grid-template-columns: none }
}

.toasts { --toasts-inset: 0.5rem calc(50vw - 22rem) auto auto; width: 17rem }
.toast { border: 0; background: var(--slime); color: #15323b; font-weight: 700 }
.toast button { color: inherit }

/* One column: the boards go under the stall. */
@media (width <= 58rem) and (height > 30rem), (width < 41rem) and (height <= 30rem) {
  main { grid-template-columns: minmax(0, 1fr); align-content: start; padding: 0.5rem }
  h1 { font-size: 1.25rem }
  hgroup p { display: none }
  .toasts { --toasts-inset: auto 0.5rem 0.5rem auto }
  .toolbar { column-gap: 0.75rem }
  .toolbar .squeeze, .paper-buttons { flex: 1 1 40%; min-width: 0; max-width: none }
  aside { display: grid; grid-template: none / repeat(auto-fit, minmax(max(15rem, 40%), 1fr)); align-items: start }
  .start, .show { grid-column: 1 / -1 }
  .leaving { height: 3.25rem }

  /* In a window that's upright, a show goes there too, and each request has room to be wide and low. */
  @media (orientation: portrait) {
    .queue { grid-auto-rows: 3.6rem; height: 11.5rem }
    .queue .portrait { width: 2.9rem }
    .request { grid-template-columns: auto 1fr auto; column-gap: 0.75rem; font-size: 0.95rem }
    .request .stunt { grid-column: 1 / 3 }
    .request .tip { grid-area: 1 / 3 }
    .has-show .toasts { --toasts-inset: auto auto 0.5rem 0.5rem; width: 15rem }

    /* There's room for three lines, so that a new customer's hint doesn't move the buttons under a thumb. */
    .has-show .advice { min-height: 4.4rem }
  }

  /* In one that isn't, there's no room under the stall, so a show goes on its right. */
  @media (orientation: landscape) {
    main.has-show { grid-template: auto auto 1fr / minmax(0, 1fr) 16rem; column-gap: 0.5rem }
    .has-show > header, .has-show .play { grid-column: 1; grid-template-rows: auto 1fr }
    .has-show .toolbar label { min-width: 8rem }
    .has-show aside { grid-area: 1 / 2 / 4; align-content: start }
    .has-show .toasts { --toasts-inset: auto 17rem 0.5rem auto }
  }

  /* In a low one, the controls go on the stall's left, and the title goes under it. */
  @media (height <= 30rem) {
    main > header { order: 1 }
    aside { order: 2 }
    .play { display: grid; grid-template-columns: 11rem minmax(0, calc((100dvh - 4.25rem) * 1400 / 740)); column-gap: 0.75rem; justify-content: center }
    .toolbar { grid-area: 1 / 1 / 3; flex-flow: column; align-items: stretch; margin: 0 }
    .paper-buttons, .toolbar label { flex: none }
    .toolbar .squeeze { order: 1; flex: 1; min-width: 0 }
    .advice { min-height: 2.75rem; padding: 0.2rem 0.6rem; font-size: 0.85rem }
  }
}

/* Sideways: the controls go on the stall's left, under the other thumb. The boards go on its right,
   show or no show, so that it never moves under a finger. */
@media (41rem <= width <= 60rem) and (height <= 30rem) {
  main {
    grid-template-columns: clamp(6.25rem, 15vw, 9rem) minmax(0, calc((100dvh - 7.25rem) * 1400 / 740)) clamp(11.25rem, 24vw, 16rem);
    grid-template-rows: auto auto 1fr;
    gap: 0 0.375rem;
    align-content: start;
    padding: 0.5rem;
  }

  .play { display: contents }
  .toolbar { grid-area: 1 / 1 / 4; flex-flow: column; align-items: stretch; gap: 0.375rem; height: calc(100dvh - 1rem); min-height: 18rem; margin: 0; font-size: 0.8rem }
  .toolbar label, .toolbar button { font-size: inherit }
  .toolbar .squeeze { order: 1; flex: 1; flex-direction: column; min-width: 0; padding-inline: 0.3rem; white-space: normal }
  .paper-buttons { flex-direction: column }
  .toolbar label, .paper-buttons, .paper-buttons button, .paper-buttons .swap { flex: none }

  .stage { grid-area: 1 / 2 }
  .advice { grid-area: 2 / 2; min-height: 3.5rem; padding: 0.2rem 0.6rem; font-size: 0.8rem; line-height: 1.25 }
  main > header { grid-area: 3 / 2; gap: 0; height: 2.75rem }
  h1 { font-size: 1rem }
  hgroup p, header .wide-only { display: none }
  .toasts { --toasts-inset: auto calc(50vw - 6.5rem) 0.25rem auto }

  aside { display: flex; grid-area: 1 / 3 / 4; align-items: stretch; gap: 0.375rem }
  .tricks, .show, .receipt { flex: none }
  .board, .board.show { gap: 0.3rem; padding: 0.4rem 0.6rem; font-size: 0.8rem }
  .board dt { font-size: 0.7rem }
  .board dl > div { flex-wrap: wrap; column-gap: 0.3rem }
  .board .dabs { grid-auto-columns: auto }
  .board.start { flex-direction: column; align-items: stretch }
  .start dl > div, .show footer dl > div { display: flex }
  .tricks button { gap: 0.4rem; font-size: inherit }
  .board.show { padding: 0.3rem }
  .figures dd, .dabs dd { font-size: 1rem }
  .queue { grid-auto-rows: 3.9rem; gap: 0.25rem; height: 12.2rem }
  .queue .portrait { flex: 0 1 18%; min-width: 0 }
  .request { padding-inline: 0.3rem; font-size: 0.75rem }
  .show footer { flex-direction: column-reverse; align-items: stretch; gap: 0.2rem; padding: 0 }
  .show footer dl { padding-inline: 0.3rem }
  .leaving { order: 1; height: 2.5rem }
  .leaving p { font-size: 0.7rem }
}

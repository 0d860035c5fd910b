@import "stet/look";
@palette { color: #f5a524; gray: warm }

:root { --radius: 0.7rem; --font-heading: Georgia, "Times New Roman", serif; --gold: #ffcf70; --side: 13rem; }
html, body { margin: 0; height: 100%; overflow: hidden; background: #07060d; }
main { user-select: none; }
canvas { position: fixed; inset: 0; width: 100%; height: 100%; touch-action: none; cursor: crosshair; }
h1 { margin: 0; color: var(--gold); font-size: 2rem; font-style: italic; line-height: 1.1; }

.panel {
  box-sizing: border-box; margin: 0; color: #f6ead8;
  background: rgb(14 9 20 / 0.84); border: 1px solid rgb(255 200 120 / 0.2); border-radius: 1rem;
}
.panel dt { color: #bfae9c; font-size: 0.65rem; letter-spacing: 0.06em; text-transform: uppercase; }
.panel dd { margin: 0; color: var(--gold); font-size: 1.15rem; font-weight: 600; font-variant-numeric: tabular-nums; }
.no-gpu { position: fixed; inset: auto 0 1rem; margin-inline: auto; width: fit-content; padding: 1.1rem 1.4rem; }

/* Each panel has its own part of a grid, so none covers another. The camera keeps the cart and the
   lantern on the stage, which is what's left. A touch goes through to the town. */
.overlay {
  position: fixed; inset: 0.6rem; display: grid; gap: 0.4rem; pointer-events: none;
  grid-template: "tally side" auto "stage side" 1fr "foot side" auto / minmax(0, 1fr) var(--side);
}
.stage { grid-area: stage; }
.overlay > aside { grid-area: side; display: grid; gap: 0.4rem; align-content: start; }
.overlay > footer { grid-area: foot; display: grid; gap: 0.4rem; justify-items: center; }
.buttons, .notice, .orders button { pointer-events: auto; }

.tally { grid-area: tally; justify-self: center; display: flex; gap: 1.5rem; padding: 0.4rem 1.2rem; text-align: center; white-space: nowrap; }
.tally .vane { display: grid; place-items: center; height: 1.5em; }

.takings { display: flex; justify-content: space-between; align-items: baseline; padding: 0.3rem 0.7rem; white-space: nowrap; }

.orders { display: grid; gap: 0.35rem; padding: 0.45rem 0.6rem; font-size: 0.78rem; line-height: 1.25; white-space: nowrap; }
.orders li { display: grid; grid-template-columns: 2.2em auto 1fr; column-gap: 0.4em; margin: 0; font-variant-numeric: tabular-nums; }
.orders .order-badge { grid-row: span 2; align-self: center; }
.orders .crowd { font-weight: 600; }
.orders .due, .orders .state { text-align: end; }
.orders .due { grid-column: 3; }
.orders .count, .orders .state { color: var(--order); }
.orders .state { grid-area: 2 / 2 / auto / -1; }
.orders .count { grid-area: 2 / 2; }
.orders button { grid-area: 3 / 2 / auto / -1; height: 1.75rem; min-height: 0; margin-top: 0.2rem; padding: 0 0.4em; font-size: 1em; font-weight: 700; }
.order-open { --order: #7fd8ff; }
.order-filled { --order: #8be36b; }
.order-missed { --order: #b0a6b4; }
.order-badge { padding-inline: 0.3em; border-radius: 1em; color: #0e0914; background: var(--order); font: 700 1em/1.5 var(--font-sans); text-align: center; }

.buttons { display: flex; gap: 0.25rem; padding: 0.35rem; }
.buttons [aria-pressed="true"] { color: var(--gold); background: rgb(245 165 36 / 0.22); }
.buttons .flames, .buttons .flames span { display: flex; }
.buttons .spent { opacity: 0.25; }

.advice { display: grid; align-items: end; min-height: 2.3rem; }
.advice p { padding: 0.35rem 1rem; text-align: center; }
.advice p:empty { opacity: 0; }

.notice { display: grid; gap: 0.7rem; justify-items: center; width: min(36rem, 100%); padding: 1.1rem 1.4rem; text-align: center; }
.notice p { margin: 0; }
.notice .row { justify-content: center; }
.best { color: var(--gold); }
.ending { gap: 0.5rem; padding-block: 0.7rem; }
.reckoning { display: flex; flex-wrap: wrap; justify-content: center; gap: 0.2rem 1.5em; margin: 0; }
.reckoning div:not(:last-child) dd { color: inherit; font-weight: 400; }

.sign { position: fixed; translate: -50% -50%; padding: 0.1em 0.6em; font: italic 1em/1.4 var(--font-heading); text-align: center; white-space: nowrap; pointer-events: none; }
.sign small { display: block; color: var(--order); font: 0.85em/1.5 var(--font-sans); }
.sign.fed { color: var(--gold); }
.sign.fed::after { content: " ✓"; }

.toasts { --toasts-inset: auto 0.6rem 0.6rem auto; width: var(--side); gap: 0.25rem; padding: 0; }
.toast { padding: 0.3rem 0.3rem 0.3rem 0.6rem; font-size: 0.8rem; line-height: 1.25; }

.town-map { width: 100%; stroke-linecap: round; stroke-linejoin: round; }
.town-map line { stroke: #3b3350; stroke-width: 8; }
.town-map polyline { fill: none; stroke-width: 5; }
.town-map .beach { fill: #1d5670; }
.town-map .venue { fill: #7461b8; }
.town-map .venue.fed { fill: #8a5a22; }
.town-map .trail { stroke: var(--gold); }
.town-map .queue { stroke: #8dffd0; }
.town-map g rect { fill: var(--order); }
.town-map g text { fill: #0e0914; font: 700 52px var(--font-sans); text-anchor: middle; dominant-baseline: central; }
.town-map .cart { fill: #ff5a2a; stroke: white; stroke-width: 5; }

@media (max-width: 54rem), (max-height: 32rem) {
  h1 { font-size: 1.4rem; }
  .panel dt { letter-spacing: 0; text-transform: none; }
  .panel dd { font-size: 0.9rem; }
  .tally { gap: 0.8rem; padding: 0.25rem 0.7rem; }
  .orders { gap: 0.2rem; padding-block: 0.3rem; font-size: 0.72rem; }
  .buttons { gap: 0; padding: 0.25rem; }
  .buttons button { flex-direction: column; gap: 0.1rem; height: 2.9rem; padding: 0 0.35rem; font-size: 0.7rem; }
  .advice { min-height: 2.9rem; }
  .advice p { padding-inline: 0.7rem; font-size: 0.8rem; line-height: 1.25; }
  .notice { gap: 0.5rem; padding: 0.7rem 0.8rem; font-size: 0.85rem; }
}

/* On a phone that's upright, the side panels go along the top, with the toasts below them. The
   map and the takings give way, so that an order always has room for its Rush button. */
@media (max-width: 40rem) and (orientation: portrait) {
  .overlay { inset: 0.4rem; grid-template: "tally" 2.9rem "side" 6.9rem "toasts" 3.4rem "stage" 1fr "foot" auto / minmax(0, 1fr); }
  .overlay > aside { grid-template: auto 1fr / minmax(14.1rem, 1fr) minmax(0, 8.4rem); align-content: stretch; }
  .orders { grid-area: 1 / 1 / span 2; padding-inline: 0.4rem; }
  .orders button { grid-area: 1 / 4 / span 2; height: auto; margin: 0; }
  .takings { flex-wrap: wrap; padding: 0.15rem 0.45rem; border-radius: 0.6rem; }
  .takings dd { font-size: 0.8rem; }
  .town-map { border-radius: 0.6rem; }
  .toasts { --toasts-inset: 11rem auto auto 0.4rem; }
}

/* The narrowest windows have no width to spare between things. */
@media (max-width: 40rem) and (orientation: portrait), (max-width: 38rem) and (orientation: landscape) {
  .tally { justify-self: stretch; justify-content: space-between; gap: 0; }
}
@media (max-width: 23rem), (max-width: 38rem) and (orientation: landscape) {
  .buttons button { padding-inline: 0.15rem; font-size: 0.66rem; }
}
@media (max-width: 23rem) {
  .takings { justify-content: space-around; column-gap: 0.2rem; padding-inline: 0; }
}

/* On a small phone that's sideways, a card needs all the height under the tally. The map shrinks
   and the toasts move over, to leave the side to the orders and their buttons. */
@media (max-height: 22.4rem) and (orientation: landscape) {
  h1 { font-size: 1.1rem; }
  .overlay { inset-block: 0.3rem; row-gap: 0.15rem; }
  .overlay > aside { grid-template-rows: auto auto minmax(0, 1fr); min-height: 0; }
  .overlay > footer { gap: 0.15rem; }
  .town-map { max-height: 100%; }
  .notice { gap: 0.25rem; padding: 0.4rem 0.5rem; font-size: 0.75rem; line-height: 1.25; }
  .notice button { height: 2rem; min-height: 0; padding-inline: 0.6rem; font-size: 0.8rem; }
  .reckoning { column-gap: 1em; }
  .toasts { --toasts-inset: 3.3rem auto auto 0.6rem; }
}

/* On a phone that's upright, or small and sideways, the toasts take as little room as they can. */
@media (max-width: 40rem) and (orientation: portrait), (max-height: 22.4rem) and (orientation: landscape) {
  .toasts { width: fit-content; }
  .toast { padding-block: 0; font-size: 0.72rem; }
}

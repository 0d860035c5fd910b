@import "stet/look";
@palette { color: #f5a524; gray: warm }

:root { --radius: 0.7rem; --font-heading: Georgia, "Times New Roman", serif; --gold: #ffcf70; }
html, body { margin: 0; height: 100%; overflow: hidden; background: #07060d; }
main { user-select: none; }
canvas { position: fixed; inset: 0; width: 100%; height: 100%; touch-action: none; cursor: crosshair; }
h1 { margin: 0; color: var(--gold); font-size: 2rem; font-style: italic; line-height: 1.1; }

.panel {
  position: fixed; box-sizing: border-box; margin: 0; color: #f6ead8;
  background: rgb(14 9 20 / 0.84); border: 1px solid rgb(255 200 120 / 0.2); border-radius: 1rem;
}

/* These are centered across the window. */
.tally, .buttons, .advice, .notice { inset-inline: 0; margin-inline: auto; width: fit-content; max-width: calc(100% - 1rem); }

.tally { top: 0.6rem; display: flex; gap: 1.5rem; padding: 0.4rem 1.2rem; text-align: center; white-space: nowrap; pointer-events: none; }
.tally dt { color: #bfae9c; font-size: 0.65rem; letter-spacing: 0.06em; text-transform: uppercase; }
.tally dd { margin: 0; color: var(--gold); font-size: 1.15rem; font-weight: 600; font-variant-numeric: tabular-nums; }
.tally .vane { display: grid; place-items: center; height: 1.5em; }

.buttons { bottom: 0.6rem; display: flex; gap: 0.25rem; padding: 0.35rem; }
.buttons [aria-pressed="true"] { color: var(--gold); background: rgb(245 165 36 / 0.22); }
.buttons span:has(svg) { display: flex; margin-inline: -0.15rem; }
.buttons .spent { opacity: 0.25; }

.advice { bottom: 4.3rem; padding: 0.35rem 1rem; text-align: center; pointer-events: none; }
.advice:empty { opacity: 0; }

.notice { bottom: 1rem; display: grid; gap: 0.7rem; justify-items: center; width: 36rem; padding: 1.1rem 1.4rem; text-align: center; }
.notice p { margin: 0; }
.notice .row { justify-content: center; }
.ending { bottom: 0.6rem; display: flex; flex-wrap: wrap; justify-content: center; gap: 0.7rem 2rem; width: fit-content; padding-block: 0.7rem; }

.sign { translate: -50% -50%; padding: 0.1rem 0.7rem; font: italic 0.95rem/1.4 var(--font-heading); white-space: nowrap; pointer-events: none; }
.sign.fed { color: var(--gold); }
.sign.fed::after { content: " ✓"; }

.toasts { --toasts-inset: 4.6rem auto auto 0.6rem; max-width: min(20rem, 55vw); }

.town-map { top: 0.6rem; right: 0.6rem; width: 13rem; pointer-events: none; stroke-linecap: round; stroke-linejoin: round; }
.town-map line { stroke: #3b3350; stroke-width: 8; }
.town-map polyline { fill: none; stroke-width: 5; }
.town-map .beach { fill: #1d5670; }
.town-map .venue { fill: #7461b8; }
.town-map .venue.fed { fill: #8a5a22; }
.town-map .trail { stroke: var(--gold); }
.town-map .queue { stroke: #8dffd0; }
.town-map .cart { fill: #ff5a2a; }

@media (max-width: 62rem) {
  .town-map { top: 4.6rem; width: 8rem; border-radius: 0.6rem; }
}

@media (max-width: 40rem), (max-height: 32rem) {
  h1 { font-size: 1.4rem; }
  .sign { padding-inline: 0.35rem; font-size: 0.65rem; }
  .tally { gap: 0.7rem; padding-inline: 0.7rem; }
  .tally dt { font-size: 0.55rem; }
  .tally dd { font-size: 0.9rem; }
}

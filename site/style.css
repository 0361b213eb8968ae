@import "stet/look";

@palette { color: #ffcf4a }

:root {
  --night: #221a3d;
  --dusk: #30265a;
  --haze: #4a3d80;
  --mist: #c4bbe8;
  --cream: #fff6e3;
  --gold: #ffcf4a;
  --coral: #ff9c94;
  --radius: 12px;
  --font-sans: ui-rounded, "Nunito", "Varela Round", "Trebuchet MS", system-ui, sans-serif;
  --font-heading: var(--font-sans);
}

body { margin: 0; background: var(--night) }

/* The room is as large as the window allows, with everything else beside it. */
main {
  --stage: clamp(16rem, min(100dvh - 5.5rem, 100vw - 29rem), 58rem);
  display: grid;
  grid-template:
    "stage title" auto
    "stage brief" auto
    "stage panel" 1fr
    "stage tools" auto / var(--stage) 24rem;
  gap: 0.9rem 2rem;
  justify-content: center;
  box-sizing: border-box;
  min-height: 100dvh;
  padding: max(1rem, (100dvh - var(--stage) - 3rem) / 2) 1rem;
  background: radial-gradient(circle at 35% 45%, #41337a, var(--night) 70%);
  color: var(--cream);
}

h1, h2, h3, p, dl, dd { margin: 0 }
canvas { display: block; width: 100%; aspect-ratio: 1 }

button:not(.plain) { border: none; background: var(--haze); color: var(--cream) }
button:not(.plain):enabled:hover { filter: brightness(1.15) }
button.primary { background: var(--gold); color: var(--night) }

main > header { grid-area: title; display: flex; align-items: center; gap: 0.25rem }
h1 { flex: 1; font-size: 1.1rem; line-height: 1.1 }

h1 em {
  display: inline-block;
  rotate: -8deg;
  color: var(--gold);
  font-size: 2.2rem;
  font-style: normal;
}

.brief { grid-area: brief; display: grid; grid-template-columns: 1fr auto; gap: 0.3rem 1rem }
.brief hgroup { display: block }

.brief :is(hgroup p, dt, .naming span) {
  color: var(--mist);
  font-size: 0.72rem;
  letter-spacing: 0.08em;
  text-transform: uppercase;
}

.brief :is(h2, dd) { font-size: 1.3rem; font-weight: 700; line-height: 1.3 }
.brief h2 { white-space: pre-wrap; overflow-wrap: anywhere }
.score { display: flex; gap: 1rem; text-align: center }
.tip { grid-column: 1 / -1; min-height: 2lh; color: var(--mist) }

.made-tools { display: flex; gap: 0.5rem }
.made-tools button { flex: 1 }
.tip .made-tools button { min-height: 2.6rem }

/* The stage */

.stage { grid-area: stage; position: relative; align-self: start; padding-bottom: 3rem }

/* The inset leaves the 88% of the canvas that's inside the room. */
.landings { position: absolute; inset: 6% 6% 0; display: flex; transition: opacity 0.2s }
.landings.resting { opacity: 0 }
.landings.resting button { cursor: default }

.landings button {
  display: flex;
  flex: 1 1 0;
  align-items: end;
  justify-content: center;
  min-width: 0;
  height: 100%;
  padding: 0 0 0.4rem;
  outline: none;
  background: none;
  box-shadow: none;
  cursor: pointer;
  touch-action: manipulation;
  -webkit-tap-highlight-color: transparent;
}

.landings span {
  display: grid;
  place-items: center;
  width: min(2.6rem, 88%);
  aspect-ratio: 1;
  border-radius: 50%;
}

.landings .again {
  position: absolute;
  bottom: 2.9rem;
  padding: 0 0.5rem;
  border-radius: 1rem;
  background: var(--gold);
  color: var(--night);
  white-space: nowrap;
}

.landings .here { color: var(--gold); font-size: 1.3rem }

.landings .count {
  background: var(--cream);
  color: var(--night);
  font-size: 1.15rem;
  font-weight: 700;
  transition: scale 0.15s;
}

.landings .aimed .count { background: var(--gold); scale: 1.15 }

.landings .refused .count {
  background: none;
  box-shadow: inset 0 0 0 2px var(--haze);
  color: var(--mist);
  text-decoration: line-through;
}

.landings .refused.aimed .count { background: var(--coral); box-shadow: none; color: var(--night) }
.landings :focus-visible span { outline: 2px solid var(--cream); outline-offset: 2px }

.banner, .no-square {
  position: absolute;
  inset: 9% 9% auto;
  width: fit-content;
  margin-inline: auto;
  padding: 0.6rem 1.2rem;
  border-radius: 18px;
  background: var(--night);
  text-align: center;
  pointer-events: none;
}

@media (prefers-reduced-motion: no-preference) {
  .refusing canvas { animation: shake 0.35s }
}

@keyframes shake {
  20%, 60% { translate: -6px }
  40%, 80% { translate: 6px }
}

/* The panel */

.panel {
  grid-area: panel;
  display: flex;
  flex-direction: column;
  gap: 0.7rem;
  padding: 1rem;
  border-radius: 18px;
  background: var(--dusk);
}

.message h3 { font-size: 1.15rem }
.message p { color: var(--mist) }
.message .hint { color: var(--gold) }
.message .danger { color: var(--coral) }
.panel > button { margin-top: auto }
.panel button { min-height: 2.75rem; font-size: 1.05rem; font-weight: 700 }

.prompt { margin-top: auto; color: var(--gold); text-align: center }
.keys { margin-top: auto; color: var(--mist); text-align: center }
.keys kbd kbd { margin-inline: 0.1rem; border: none; background: var(--haze); color: var(--cream) }
@media (pointer: coarse) { .for-mouse { display: none } }
@media not (pointer: coarse) { .for-touch { display: none } }

.rules {
  display: grid;
  gap: clamp(0.5rem, 8dvh - 2.5rem, 1.6rem);
  margin: 0.5rem 0 0;
  padding: 0;
  list-style: none;
}

.rules li {
  display: grid;
  grid-template-columns: auto 1fr;
  gap: 0.8rem;
  align-items: center;
  margin: 0;
}

.rules svg {
  box-sizing: content-box;
  width: 1.5rem;
  height: 1.5rem;
  padding: 0.55rem;
  border-radius: 50%;
  background: var(--haze);
  color: var(--gold);
}

/* The pictures shrink in a short window, so that the button under them stays in sight. */
.forecast {
  --across: 2;
  display: grid;
  grid-template-columns: repeat(var(--across), 1fr);
  gap: 0.4rem;
  align-self: center;
  width: clamp(12rem, 100dvh - 29rem, 100%);
  margin: 0;
  padding: 0;
  list-style: none;
}

.forecast.single { --across: 1; width: clamp(12rem, 100dvh - 27.5rem, 100%) }
.forecast.long { --across: 3 }

.forecast li {
  min-width: 0;
  margin: 0;
  border-radius: 8px;
  color: var(--mist);
  font-size: 0.8rem;
  text-align: center;
}

.forecast .current { background: var(--gold); color: var(--night) }
.forecast .danger { color: var(--coral) }

.stars { display: flex; justify-content: center; gap: 0.1em; color: var(--haze) }
.stars svg { display: block; width: 1em; height: 1em; fill: currentColor }
.stars .earned { color: var(--gold) }

.victory { display: grid; flex: 1; gap: 0.75rem; align-content: center; text-align: center }
.victory .stars { font-size: clamp(2.5rem, 6vw, 4.5rem) }
.victory button { margin-top: 0.5rem }
.victory p { color: var(--mist) }

@media (prefers-reduced-motion: no-preference) {
  .victory .earned { animation: cartwheel-in 0.6s backwards }
  .victory .earned:nth-child(2) { animation-delay: 0.2s }
  .victory .earned:nth-child(3) { animation-delay: 0.4s }
}

@keyframes cartwheel-in {
  from { scale: 0; rotate: -1turn }
}

.tools { grid-area: tools; display: flex; gap: 0.5rem }
.tools button { flex: auto; min-height: 2.75rem; padding-inline: 0.25rem }

/* The maker */

.making .brief { grid-template-columns: 100% }
.making .stage { --wall: calc(3.1cqw + 0.2rem); container-type: inline-size; padding-bottom: 1rem }

.naming { display: grid; gap: 0.1rem }

.naming input {
  box-sizing: border-box;
  width: 100%;
  max-width: none;
  border: 2px solid var(--haze);
  background: var(--night);
  color: var(--cream);
  font-size: 1.15rem;
  font-weight: 700;
}

.problem { color: var(--coral); font-size: 0.875rem; overflow-wrap: anywhere }

.verdict {
  display: flex;
  align-items: center;
  gap: 0.5rem;
  padding: 0.3rem 0.8rem;
  border-radius: 12px;
  background: var(--dusk);
  color: var(--coral);
  font-weight: 700;
}

.verdict.ready { color: var(--gold) }
.elsewhere { display: contents; color: var(--gold); font-size: 0.875rem }

/* Like the landings, these cover the 88% of the canvas that's inside the room. */
.squares { position: absolute; top: 0; left: 0; display: grid; width: 88%; margin: 6%; aspect-ratio: 1 }
.squares div { display: flex }

.squares button {
  position: relative;
  flex: 1 1 0;
  min-width: 0;
  min-height: 0;
  height: auto;
  padding: 0;
  border-radius: 4px;
  outline: none;
  background: none;
  box-shadow: none;
  cursor: pointer;
  touch-action: manipulation;
  -webkit-tap-highlight-color: transparent;
}

/* The ring is on the square that the keys would act on, which may not be the one with the focus. */
.squares:has(:focus-visible) .cursor {
  z-index: 1;
  outline: 3px solid var(--night);
  outline-offset: 0;
  box-shadow: 0 0 0 6px var(--gold);
}

.squares small { position: absolute; color: var(--mist); font-size: 0.75rem; pointer-events: none }
.squares .file { top: calc(100% + var(--wall)); inset-inline: 0; text-align: center }
.squares .rank { top: 50%; right: calc(100% + var(--wall)); translate: 0 -50% }

/* It has its own background, to be read over anything, and keeps to a corner, to leave the toy seen. */
.squares .par {
  position: absolute;
  top: 2px;
  right: 2px;
  box-sizing: border-box;
  min-width: 1.35em;
  padding-inline: 0.2em;
  border-radius: 1em;
  background: var(--night);
  box-shadow: 0 0 0 1px var(--cream);
  color: var(--cream);
  font-size: clamp(12px, 4cqw, 20px);
  font-weight: 700;
  line-height: 1.35;
  text-align: center;
}

/* This is just under the squares, where it hides no number, unless that's out of the window. */
.scouting .objection { position: absolute; inset: 0 0 auto; z-index: 1; pointer-events: none }
.scouting .objection::before { content: ""; display: block; height: 94cqw }

.scouting .banner {
  position: sticky;
  inset: auto auto 2px;
  padding: 0.25rem 0.8rem;
  box-shadow: 0 0 0 2px var(--coral);
  line-height: 1.15;
}

/* This comes and goes by itself, so it takes no space. Most rooms are done before it's seen. */
.making .message { position: relative }
.trying { position: absolute; top: 0; right: 0; color: var(--mist); animation: appear 0.4s step-end }

@keyframes appear {
  from { opacity: 0 }
}

.choices { display: grid; gap: 0.4rem }
.choices.pieces { grid-template-columns: repeat(5, 1fr) }
.choices.toys { grid-template-columns: repeat(6, 1fr) }
.making .panel h3 { font-size: 1.05rem }

.choices label {
  position: relative;
  display: grid;
  grid-template: 100% / 100%;
  place-items: center;
  min-width: 0;
  aspect-ratio: 1;
  margin: 0;
  padding: 0;
  border-radius: 12px;
  background: var(--haze);
}

.choices label:hover { filter: brightness(1.15) }
.choices label:has(:checked) { background: var(--night); box-shadow: inset 0 0 0 3px var(--gold) }
.choices label:has(:focus-visible) { outline: 2px solid var(--cream); outline-offset: 2px }

.choices input {
  position: absolute;
  inset: 0;
  width: 100%;
  height: 100%;
  margin: 0;
  opacity: 0;
  cursor: pointer;
}

.choices svg { width: 55%; height: 55%; color: var(--coral); pointer-events: none }

/* The list of rooms */

dialog.picker {
  width: min(64rem, 100vw - 1.5rem);
  max-width: none;
  background: var(--dusk);
  color: var(--cream);
}

.picker header { display: flex; align-items: center; gap: 1rem }
.picker header p { color: var(--gold) }
.picker h3 { margin-block: 0.4rem; color: var(--mist); font-size: 1rem }

.picker .heading {
  display: flex;
  align-items: center;
  justify-content: space-between;
  margin-bottom: 0.4rem;
}

.picker .heading button { min-height: 2.75rem; font-weight: 700 }
.picker .none { margin-bottom: 1rem; color: var(--mist) }

.rooms, .my-rooms {
  display: grid;
  grid-template-columns: repeat(auto-fill, minmax(9rem, 1fr));
  gap: 0.4rem;
}

.my-rooms { margin: 0 0 1rem; padding: 0; list-style: none }
.my-rooms li { display: grid; grid-template: 1fr auto / 1fr 1fr; gap: 0.2rem; min-width: 0; margin: 0 }
.my-rooms .plain { grid-column: 1 / -1 }
.my-rooms .small { min-width: 0; padding-inline: 0.25rem }

.picker .plain {
  position: relative;
  display: grid;
  grid-template-columns: 100%;
  gap: 0.2rem;
  align-content: start;
  padding: 0.4rem;
  border-radius: 12px;
  text-align: center;
}

.picker .plain:is(:hover, .current) { background: var(--night) }
.picker .name { font-size: 0.8rem; white-space: pre-wrap; overflow-wrap: anywhere }

.picker :is(.try, .draft) {
  position: absolute;
  top: 0.2rem;
  right: 0.2rem;
  padding: 0.15rem 0.6rem;
  border-radius: 1rem;
  background: var(--gold);
  color: var(--night);
  font-size: 0.8rem;
  font-weight: 700;
}

.picker .draft { background: var(--coral) }

dialog:is(.confirm, .share) { background: var(--dusk); color: var(--cream); overflow-wrap: anywhere }
dialog.confirm button.danger { background: var(--coral); color: var(--night) }

/* Sharing */

dialog.share[open] { display: grid; grid-template-columns: 100%; gap: 0.75rem }

.share header {
  display: flex;
  flex-wrap: nowrap;
  align-items: center;
  justify-content: space-between;
  gap: 1rem;
  margin: 0;
}

.share p { min-height: 1lh; margin: 0; color: var(--mist) }

.share input {
  width: 100%;
  max-width: none;
  margin: 0;
  border-color: var(--haze);
  background: var(--night);
  color: var(--cream);
}

.share .primary { min-height: 2.75rem; margin: 0; font-weight: 700 }

.toast[data-kind=error] {
  border: 2px solid var(--coral);
  background: var(--night);
  color: var(--cream);
}

/* On a phone, everything is in one column, and the room still fits in the window. */
@media (max-width: 46rem), (orientation: portrait) and (max-width: 64rem) {
  main {
    grid-template: "title" "brief" "stage" "tools" "panel" / minmax(0, 38rem);
    align-content: start;
    gap: 0.5rem;
    padding: 0.75rem;
  }

  h1 { font-size: 0.95rem }
  h1 em { font-size: 1.7rem }
  .stage { justify-self: center; width: min(100%, max(16rem, 100dvh - 3.5rem)) }
  .panel { padding: 0.75rem }
  .panel .forecast { --across: 3; width: 100% }
  .choices { gap: 0.2rem }
  .choices:is(.pieces, .toys) { grid-template-columns: repeat(8, 1fr) }
  .choices label { border-radius: 8px }
}

/* On an upright phone, a run's last picture goes beside its name, ahead of the other quarters. */
@media (orientation: portrait) and (max-width: 46rem) {
  /* The last row has room for any forecast. If the page got shorter at a tap, it could scroll, and
     take the number from under the finger. */
  main {
    grid-template-rows: repeat(4, auto) minmax(32rem, auto);
    gap: 0.25rem;
    padding-top: 0.25rem;
  }

  /* A made room's name may take two lines, which mustn't push the last picture out of sight. */
  .brief h2.long { font-size: 0.85rem; line-height: 1.1 }

  .tip, .banner, .no-square, .message p { font-size: 0.875rem }
  .panel { align-self: start }

  .panel:has(.forecast li) {
    --last-picture: 9rem;
    display: grid;
    grid-template-columns: repeat(auto-fill, minmax(min(6rem, 30%), 1fr));
    gap: 0.4rem;
    padding: 0.4rem;
  }

  .panel > * { grid-column: 1 / -1 }
  .panel .forecast { display: contents }

  .panel:has(.forecast li) .message {
    z-index: 1;
    grid-row: 1;
    margin: 0 0 1.3rem calc(var(--last-picture) + 0.5rem);
  }

  .panel:has(.forecast li) h3 { font-size: 0.95rem }

  .forecast li:last-child { display: flex; grid-area: 1 / 1 / 2 / -1; gap: 0.5rem; align-items: end }
  .forecast li:last-child canvas { align-self: start; width: var(--last-picture); border-radius: 8px }
  .forecast .current:last-child { background: none; color: var(--gold) }
  .forecast .current:last-child canvas { background: var(--gold) }
}

/* If the window is tall enough for both, the room leaves space for that picture. */
@media (orientation: portrait) and (max-width: 46rem) and (min-height: 40rem) {
  .stage { width: min(100%, 100svh - 25rem) }
}

/* The maker needs less space under the room, for its tools. */
@media (orientation: portrait) and (max-width: 46rem) {
  main.making { grid-template-rows: repeat(5, auto) }
  .making .stage { width: clamp(16rem, 100svh - 22.5rem, 100%); padding-bottom: 0.6rem }
  .making .panel { gap: 0.3rem; padding: 0.4rem }
  .making .panel h3 { font-size: 0.95rem }
  .naming { display: flex; flex-direction: row; align-items: center; gap: 0.6rem }
  .naming span { flex: none; margin: 0 }
  .naming input { min-width: 0 }
}

/* A contrast theme takes away backgrounds, shadows and colors, so each mark needs a shape too. */
@media (forced-colors: active) {
  .stars :not(.earned) svg { fill: none }

  .landings .count { box-sizing: border-box; border: 2px solid ButtonText }
  .landings .refused:not(.aimed) .count { border: none }

  /* The panel calls it the gold number, so it keeps its own colors. */
  .landings .aimed .count { forced-color-adjust: none; border: 4px solid Highlight }

  /* An outline would be taken for the focus. */
  .choices label:has(:checked)::after, .picker .current::after {
    content: "";
    position: absolute;
    inset: 0;
    border: 4px solid Highlight;
    border-radius: inherit;
    pointer-events: none;
  }

  .forecast .current { outline: 3px solid Highlight }

  /* These lie over the picture, which keeps its colors. A theme's would hide the ring, and put a
     second mark on the square that has the focus. */
  .squares button { forced-color-adjust: none; border: none }
  .squares button > * { forced-color-adjust: auto }
}

@import "stet/look";

@palette { color: #57c7e8 }

:root {
  color-scheme: dark;
  --radius: 10px;
  --font-heading: "Iowan Old Style", "Palatino Linotype", Palatino, Georgia, "Liberation Serif", serif;
}

/* The look's grays are swapped for the blues of an aquarium after dark. */
:root, .dark {
  --background: light-dark(#fff, #061622);
  --card: light-dark(#fff, #0a202e);
  --popover: light-dark(#fff, #0d2737);
  --secondary: light-dark(#e6f0f4, #112e3e);
  --muted: light-dark(#f2f7f9, #102c3b);
  --muted-foreground: light-dark(#47626f, #9cbccb);
  --accent: light-dark(#e6f0f4, #133346);
  --input: light-dark(#5f7a87, #6f909f);
  --border: light-dark(#d3e1e7, #1b3b4d);
}

body { min-height: 100dvh; background: radial-gradient(120% 70% at 40% 0, #0b2a3b, #040f18); }

/* The page is no wider than lets the whole tank and its controls fit in the window. */
.page {
  max-width: clamp(60rem, (100dvh - 14rem) * 5 / 3 + 24rem, 110rem);
  margin-inline: auto;
  background: none;
  padding: 0 1.25rem 1rem;
}

.page > header { display: flex; align-items: center; gap: 0.5rem; min-height: 3.75rem; }
h2, p { margin: 0; }
h1 { margin: 0 auto 0 0; font: italic 500 1.7rem/1.1 var(--font-heading); color: #eaf6fb; }

main { display: grid; grid-template-columns: minmax(0, 1fr) 20.5rem; gap: 1rem; align-items: start; }

.glass {
  position: relative;
  overflow: hidden;
  border-radius: 14px;
  box-shadow: 0 0 0 1px #5fb4d044, 0 18px 50px #0009;
}

/* In a short window, the big tank shrinks to leave room for the advice and Next lamp. */
.stage { --controls-height: 8.5rem; }
.stage .glass { width: min(100%, max(12rem, (100svh - var(--controls-height)) * 5 / 3)); justify-self: center; }

canvas { display: block; width: 100%; }
#main-tank { aspect-ratio: 5 / 3; touch-action: none; }
#side-tank { aspect-ratio: 11 / 7; }
canvas.pointing { cursor: pointer; }

.stage, aside { display: grid; grid-template-columns: minmax(0, 1fr); gap: 0.625rem; }

.panel {
  display: grid;
  grid-template-columns: minmax(0, 1fr);
  gap: 0.5rem;
  padding: 0.75rem;
  background: var(--card);
  border: 1px solid var(--border);
  border-radius: 14px;
}

.controls { display: flex; align-items: center; gap: 0.375rem; }
.grow { flex: 1; }
.bulb { flex: none; width: 0.6rem; height: 0.6rem; border-radius: 50%; background: currentColor; box-shadow: 0 0 7px; }

/* The look fades a whole button that can't be used, which would fade its focus ring too. */
button[aria-disabled="true"]:focus-visible {
  opacity: 1;
  color: color-mix(in srgb, var(--foreground) 50%, transparent);
  background: color-mix(in srgb, var(--secondary) 50%, transparent);
}

.calendar h2:focus-visible, .pupils:focus-visible, .designs :is(ul, li):focus-visible { outline: 2px solid var(--ring); outline-offset: 3px; border-radius: 4px; }

.playbill { display: flex; gap: 0.25rem; }
.playbill button, .workshop button { gap: 0.4rem; padding-inline: 0.5rem; }
.playbill [aria-current="true"] { color: var(--foreground); background: var(--secondary); }
.playbill .stars { font-size: 0.7rem; }

.prompt { display: flex; align-items: center; gap: 1.25rem; min-height: 3rem; }

#advice { font-size: 1rem; line-height: 1.3; color: #d6ebf4; }
#advice.danger { color: #ff9d8a; }

.scoreboard { display: flex; flex: none; gap: 1.25rem; margin: 0 0 0 auto; text-align: right; }
.scoreboard dt { font-size: 0.68rem; letter-spacing: 0.08em; text-transform: uppercase; color: var(--muted-foreground); }
.scoreboard dd { margin: 0; font-size: 1.5rem; font-weight: 600; line-height: 1.1; font-variant-numeric: tabular-nums; }
.scoreboard small { font-size: 0.8rem; font-weight: 400; color: var(--muted-foreground); }
#total { min-width: 5.5rem; }
.urgent dd { color: #ff9d8a; }

.switchboard { position: relative; display: flex; flex-wrap: wrap; align-items: center; gap: 0.75rem; padding: 0.5rem 0.75rem; }
.switchboard > button { min-height: 2.5rem; }
.run { min-width: 7rem; }

/* Next lamp takes what the others leave, and gives up its hint before the row has to wrap. */
#next-lamp { container-type: inline-size; min-width: 7rem; padding-inline: 0.125rem; }
@container (max-width: 8.5rem) { #next-lamp kbd { display: none; } }

.switch { display: grid; place-content: center; width: var(--size, 2.5rem); height: var(--size, 2.5rem); font-weight: 700; border: 2px solid; border-radius: 50%; }
/* Seven or eight lamps are a little smaller, to take no more of the row than the Gala's six. */
.switchboard > .controls:has(:nth-child(7 of .switch)) { --size: 1.875rem; gap: 0.25rem; }
.switch[aria-pressed="true"] { background: currentColor; box-shadow: 0 0 14px -1px; }
.switch[aria-pressed="true"] span { color: #10202a; }

.at-fault { position: relative; }
.at-fault::after { content: "!"; position: absolute; top: -0.4rem; right: -0.4rem; width: 1rem; font-size: 0.75rem; line-height: 1rem; text-align: center; color: #fff; background: #d92d20; border-radius: 50%; }

.design h2 { font: 500 1.35rem var(--font-heading); }
.design input { min-width: 0; width: 100%; }
.design .segmented { display: flex; width: auto; }
.faults { margin: 0; padding-left: 1.1rem; font-size: 0.85rem; }
.faults:empty { display: none; }
.prompt:focus-visible { outline: 2px solid var(--ring); outline-offset: 3px; border-radius: 4px; }

.calendar h2 { margin-right: auto; font: 500 1.35rem var(--font-heading); }
.billing { font: italic 1.05rem/1.1 var(--font-heading); color: #ffd484; }
.teams { display: grid; gap: 0.25rem; margin: 0; padding: 0; list-style: none; font-size: 0.83rem; }
/* A line keeps its height as its warning or button comes and goes, so the side tank holds still during a feed. */
.teams li { display: grid; grid-template: 1fr auto / auto 1fr auto; align-items: center; column-gap: 0.5rem; min-height: 1.875rem; margin: 0; line-height: 1.1; }
.teams small { grid-area: 2 / 2; font-size: 0.75rem; line-height: inherit; }
.teams button { grid-area: 1 / 3 / span 2; }
@media (pointer: coarse) { .teams li { min-height: 2.25rem; } }

.night {
  position: absolute;
  inset: 0;
  display: grid;
  place-content: center;
  font: italic 3rem var(--font-heading);
  background: #020a12f0;
  pointer-events: none;
  animation: night 1.6s both;
}
@keyframes night { from, to { opacity: 0; } 15%, 60% { opacity: 1; } }

.verdict { gap: 1rem; padding: 2rem 1.25rem 1.25rem; text-align: center; outline: none; }
.verdict h2 { font: italic 500 1.8rem/1.1 var(--font-heading); }
.verdict > .stars { justify-content: center; font-size: 2rem; }
.stars { display: inline-flex; color: #557585; }
.stars svg { display: block; width: 1em; height: 1em; }
.earned { color: #ffd166; }
.earned svg { fill: currentColor; }
.funnel { display: grid; gap: 0.2rem; margin: 0; padding: 0; list-style: none; font-size: 0.85rem; }
.funnel li { display: flex; align-items: center; gap: 0.6rem; margin: 0; }
.funnel b { width: 2rem; text-align: right; }

.welcome { gap: 1rem; padding: 1.5rem; font-size: 1rem; }
.welcome h2 { font: 500 1.75rem/1.15 var(--font-heading); }
.welcome ol { display: grid; gap: 0.4rem; margin: 0; padding-left: 1.3rem; }
.welcome b { color: #ffd484; }
.welcome button { height: auto; min-height: 2.9rem; padding-block: 0.4rem; white-space: normal; font-size: 1.05rem; }

.classroom .glass { border-radius: 9px; box-shadow: 0 0 0 1px #5fb4d044; }
.vacancy { position: absolute; inset: 0; display: grid; place-content: center; color: #a9cfdd; font: italic 1.05rem var(--font-heading); }

.pupils { display: grid; gap: 2px; margin: 0; padding: 0; list-style: none; }
.pupils li { display: grid; align-items: center; height: 1.85rem; margin: 0; padding-left: 0.5rem; border-radius: 7px; }
.pupil { grid-template-columns: 7.4rem 1fr auto; gap: 0.25rem; background: #12303f; white-space: nowrap; }
.pupil.away { background: none; }
.pupil small { margin-left: 0.4rem; color: #93b4c3; }
.pupil button { height: 1.85rem; min-height: 0; }
.vacant { color: #7798a8; font-size: 0.8rem; border: 1px dashed var(--border); }

.meter { display: flex; align-items: center; gap: 0.4rem; }
.track { flex: 1; min-width: 2rem; height: 6px; overflow: hidden; background: #ffffff1c; border-radius: 3px; }
.track span { display: block; height: 100%; transition: width 0.25s; }
.reading { width: 4.2rem; font-size: 0.75rem; color: #b9d4df; font-variant-numeric: tabular-nums; white-space: nowrap; }

dialog h2 { font: 500 1.5rem var(--font-heading); }
.help { width: min(42rem, 100vw - 1rem); max-width: none; }
.help .shortcuts { display: grid; grid-template-columns: 1fr 1fr; column-gap: 2rem; }
.topics { display: grid; grid-template-columns: auto 1fr; gap: 0.6rem 1rem; margin: 0.75rem 0 1rem; }
.topics dt { font: italic 1.1rem/1.2 var(--font-heading); color: #ffd484; }
.topics dd { margin: 0; }
dialog.roster { width: min(40rem, 100vw - 1rem); max-width: none; }
dialog.roster > .controls { margin-bottom: 0.75rem; }
.roster-body { display: grid; grid-template-columns: minmax(0, 1fr); gap: 0.75rem; }
.roster .meter { min-width: 7rem; }
.roster h2 { margin-right: 0.5rem; }
dialog.designs { width: min(38rem, 100vw - 1rem); max-width: none; }
.designs h2 { margin-right: 0.5rem; }
.designs ul { margin: 0.5rem 0 0; padding: 0; list-style: none; }
.designs li { display: flex; flex-wrap: wrap; align-items: center; gap: 0.5rem; margin: 0; padding-block: 0.75rem; border-top: 1px solid var(--border); }
.designs li > :first-child { flex: 1 1 14rem; }
.sharing { flex-basis: 100%; }
.sharing input { min-width: 0; min-height: 1.75rem; padding-block: 0; font-size: 0.75rem; color: var(--muted-foreground); border-color: var(--border); }
.designs h3 { display: inline; margin: 0 0.5rem 0 0; font: 500 1.2rem var(--font-heading); }

/* A title can be one long word. */
.designs h3, .billing, .welcome button, dialog.confirm { overflow-wrap: anywhere; }

@media (max-width: 56rem) {
  .page > header { flex-wrap: wrap; gap: 0.25rem; padding-top: 0.5rem; }
  h1 { flex-basis: 60%; }
  .playbill, .workshop { order: 1; }
  .workshop { margin-left: auto; }
  .page { padding-inline: 0.625rem; }
  main { grid-template-columns: minmax(0, 1fr); }
  aside { width: min(28rem, 100%); margin-inline: auto; }
}

@media (max-width: 36rem) {
  h1 { font-size: 1.4rem; }
  .playbill, .workshop { width: 100%; }
  .playbill button, .workshop button { flex: 1; padding-inline: 0.25rem; }
  .stage { --controls-height: 12.5rem; }
  .prompt { gap: 0.75rem; min-height: 4.2rem; }
  #advice { font-size: 0.85rem; }
  .scoreboard { gap: 0.5rem; }
  .scoreboard dd { font-size: 1.2rem; }
  #total { min-width: 4.6rem; }
  .switchboard > * { flex: 1 1 40%; }
  .switchboard > .controls { flex-basis: 100%; justify-content: center; }
  .switchboard > .controls:has(:nth-child(7 of .switch)) { --size: min(2.5rem, (100vw - 4.75rem) / 8); }
  #next-lamp { flex-basis: 100%; }
  dialog.roster { padding-inline: 0.875rem; }
  .roster .meter { min-width: 0; }
  .roster .track { display: none; }
}

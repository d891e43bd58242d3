@import "stet/look";

@palette { color: #6cc7f5; gray: cool }

/* The page is always dark, like a lab with the lights down. */
:root {
  color-scheme: dark;
  --radius: 10px;
  --font-heading: "Iowan Old Style", "Palatino Linotype", Palatino, Georgia, serif;
  --panel: #101b2c;
  --well: #09111d;
  --line: #24354d;
  --ice: #9fdcff;
  --right: #7fe3b0;
  --wrong: #ff9a9a;
  --gold: #ffd866;
  --pen: #ff4d6a;
  --tint: var(--ice);
}

/* Whatever belongs to a camera takes its color. */
.camera-a { --tint: #ffc46b }
.camera-b { --tint: #c9a9ff }

html { background: #070d17 }
body { min-height: 100dvh; background: radial-gradient(90rem 40rem at 35% 0, #14294a, #070d17) }
h2, h3, p { margin: 0 }
h2 { font: 600 0.95rem var(--font-sans) }
h2.title { font: 600 1.45rem/1.2 var(--font-heading) }

.page { max-width: 82rem; margin: 0 auto; padding: 0.75rem 1.25rem 2rem; background: none }
.panel { padding: 0.85rem 1rem; border: 1px solid var(--line); border-radius: 14px; background: var(--panel) }

.masthead { display: flex; flex-wrap: wrap; gap: 0.5rem 1rem; align-items: center; margin-bottom: 0.75rem }
.masthead hgroup { margin-inline-end: auto }
.masthead h1 { margin: 0; font-size: 1.7rem; line-height: 1.15 }
.masthead p { margin: 0; color: var(--muted-foreground); font-size: 0.9rem }
.masthead [role="tablist"] { flex-wrap: wrap; row-gap: 0 }
.masthead .pause { min-width: 6.5rem }

main > .alert { margin-bottom: 0.75rem }

.bench {
  display: grid;
  grid-template: "stage side" auto "below side" 1fr / minmax(0, 1fr) 22.5rem;
  gap: 0.75rem;
  align-items: start;
}
.stage { grid-area: stage; display: grid; grid-template-columns: repeat(3, minmax(0, 1fr)); gap: 0.75rem }
.side { grid-area: side; display: grid; grid-template-columns: minmax(0, 1fr); gap: 0.85rem; padding: 1.1rem }
.below { grid-area: below; display: grid; grid-template-columns: minmax(0, 1fr); gap: 0.75rem }
/* An empty live region has to stay in the page to be announced, but shouldn't leave a gap. */
.side > [role="status"]:empty { position: absolute }
.side > header { display: flex; flex-wrap: wrap; gap: 0 0.5rem; align-items: center; justify-content: space-between }
.side:focus { outline: none }
.side > button:not(.ghost) { height: 2.75rem }

/* Numbered buttons, such as the lessons and the levels. */
.steps { display: flex; gap: 0.3rem; align-items: center }
.steps > span { margin-inline-end: auto; color: var(--muted-foreground); font-size: 0.8rem }
.steps button { flex: 0 1 2.25rem; min-width: 0; padding: 0 }

/* A grid of numbers to press, under a label. Each screen sets its own --pad-columns. */
.pad { display: grid; grid-template-columns: repeat(var(--pad-columns), minmax(0, 1fr)); gap: 0.4rem }
.pad > span { grid-column: 1 / -1; color: var(--muted-foreground); font-size: 0.8rem }
.pad button { height: 2.75rem; min-width: 0; padding: 0; font-size: 1.15rem }

:is(.steps, .pad) button { border: 1px solid var(--line); background: var(--well); box-shadow: none }
:is(.steps, .pad) button:hover { border-color: var(--ice) }
:is(.steps, .pad) button[aria-pressed="true"] { border-color: var(--ice); background: #1c4262; color: #fff }

/* A thumb flashes all along its path when it's shaken. So only its middle is bright, and that's
   sized in pixels. The rest is as dim as a marking, and the focus ring stays still. */
input[type="range"] { --thumb: radial-gradient(circle, var(--ice) 3.5px, #1a50c4 4px); outline-color: var(--ice) }
input[type="range"]:focus-visible { outline-style: solid; outline-width: 2px }
input[type="range"]::-webkit-slider-thumb { background: var(--thumb); box-shadow: none; outline: none }
input[type="range"]::-moz-range-thumb { background: var(--thumb); box-shadow: none; outline: none }
@media (forced-colors: active) {
  input[type="range"] {
    --thumb: radial-gradient(circle, CanvasText 4px, transparent 4.5px);
    appearance: none;
    forced-color-adjust: none;
    background: linear-gradient(CanvasText 0 0) center / 100% 1px no-repeat;
    outline-color: CanvasText;
  }
  input[type="range"]::-webkit-slider-thumb { border-image: none }
}

.task { padding-inline-start: 0.75rem; border-inline-start: 3px solid var(--ice); font-size: 1.05rem; font-weight: 600 }

.choices { display: grid; gap: 0.4rem; margin: 0; padding: 0; list-style: none }
.choices li { display: flex; gap: 0.4rem; align-items: center; margin: 0 }
button.choice {
  display: flex;
  flex: 1;
  gap: 0.75rem;
  align-items: center;
  width: 100%;
  justify-content: start;
  min-height: 3.1rem;
  padding: 0.35rem 0.75rem;
  border: 1px solid var(--line);
  border-radius: 10px;
  background: var(--well);
  text-align: start;
}
button.choice:enabled:hover { background: #14243a }
button.choice:enabled[aria-pressed="true"] { border-color: var(--ice); background: #14304a }
button.choice > b { flex: none; width: 2.1rem; font-size: 1.55rem; text-align: center }

.verdict { padding: 0.7rem 0.85rem; border-radius: 10px; background: color-mix(in srgb, var(--tone) 12%, transparent) }
.verdict b { color: var(--tone) }
.right { --tone: var(--right) }
.wrong { --tone: var(--wrong) }

@media (max-width: 66rem) {
  .bench { grid-template: "stage" "side" "below" / minmax(0, 1fr) }
}

@media (max-width: 40rem) {
  .page { padding-inline: 0.6rem }
  .panel { padding: 0.7rem }
  .masthead { row-gap: 0; margin-bottom: 0.4rem }
  .masthead hgroup { width: 100% }
  .masthead h1 { font-size: 1.4rem }
  .masthead p { display: none }
  .masthead .pause { margin-inline-start: auto }
  .stage { grid-template-columns: repeat(2, minmax(0, 1fr)); gap: 0.5rem }
}

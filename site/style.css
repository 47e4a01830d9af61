@import "stet/look";

@palette { color: #ffc247; gray: cool }

:root {
  --radius: 12px;
  --font-heading: "Iowan Old Style", "Palatino Linotype", Palatino, Georgia, serif;
  --deep: #06141e;
  --amber: #ffc247;
  --coral: #ff8a7c;
  --mint: #8fe8bd;
  --lilac: #e3b3ff;
  --board-size: clamp(20rem, min(100dvh - 8.5rem, 100vw - 27rem), 56rem);
}

body {
  min-height: 100dvh;
  background:
    radial-gradient(70rem 34rem at 22% -14rem, #15607f 0%, transparent 72%),
    linear-gradient(#0a2434, var(--deep) 80%);
}

/* The frame */

/* The page is always dark, so these have no light versions. */
.page {
  --background: #0a1d29;
  --card: #102836;
  --popover: #0c2230;
  --secondary: #1d4154;
  --accent: #183a4d;
  --border: #26465a;
  --muted-foreground: #9db9c7;
  width: fit-content;
  margin-inline: auto;
  padding: 0 1.25rem 1rem;
  background: none;
}

.masthead {
  display: flex;
  align-items: center;
  gap: 0.25rem;
  height: 4.25rem;
}

.masthead h1 {
  margin: 0 auto 0 0;
  font-size: 1.45rem;
  font-weight: 500;
  letter-spacing: 0;
}

#unsaved {
  position: fixed;
  inset: auto 1rem 1rem;
  z-index: 1;
  display: flex;
  align-items: center;
  gap: 0.875rem;
  width: fit-content;
  margin: 0 auto;
  padding: 0.6125rem 1rem;
  border-radius: var(--radius);
  box-shadow: 0 1px 2px rgb(0 0 0 / 0.4), 0 6px 20px -4px rgb(0 0 0 / 0.6);
  background: #eff0f3;
  color: #131416;
}

#unsaved button {
  min-height: 1.5rem;
  color: inherit;
  font-weight: 500;
  text-decoration: underline;
  text-underline-offset: auto;
}

.dive {
  display: grid;
  grid-template: "stage heading" auto "stage panel" 1fr / var(--board-size) 22rem;
  gap: 1rem 2.25rem;
}

/* While the slate is held, this has a fixed height. Its rows don't spread out to fill that, and
   what spills over doesn't lengthen the page. */
.dive.held { align-content: start; contain: layout; overflow-anchor: none }

.heading { grid-area: heading }

.heading p {
  color: var(--amber);
  font-size: 0.78rem;
  font-weight: 600;
  letter-spacing: 0.12em;
  text-transform: uppercase;
}

.heading h2 { font: 500 2.1rem / 1.15 var(--font-heading); letter-spacing: 0 }

/* The slate */

.stage { grid-area: stage }

.charting {
  display: grid;
  place-content: center;
  justify-items: center;
  gap: 0.75rem;
  aspect-ratio: 1;
  color: var(--muted-foreground);
}

#board {
  display: block;
  width: 100%;
  aspect-ratio: 1;
  border-radius: 3%;
  box-shadow: 0 0 0 1px rgb(255 255 255 / 0.1), 0 1.25rem 3rem rgb(0 0 0 / 0.5);
  cursor: crosshair;
  touch-action: none;
  user-select: none;
  -webkit-tap-highlight-color: transparent;
}

#board.lit { cursor: default; touch-action: auto }

.readout {
  min-height: 1.5em;
  margin-top: 0.6rem;
  color: var(--muted-foreground);
  font-size: 0.875rem;
  text-align: center;
}

/* The tools */

.panel { grid-area: panel }
.panel, .controls { display: flex; flex-direction: column; gap: 0.75rem }

.pencils, .edits { display: flex; gap: 0.5rem }
.pencils button, .edits button { flex: 1 }

.pencils button {
  height: 3.1rem;
  gap: 0.6rem;
  border: 1px solid var(--border);
  background: var(--card);
  font-size: 1rem;
}

.pencils button[aria-pressed="true"] {
  border-color: var(--amber);
  box-shadow: inset 0 0 0 1px var(--amber);
  background: var(--accent);
}

.swatch { width: 1.5rem; aspect-ratio: 1; border-radius: 0.45rem }
.swatch.water { background: #1f86b4; box-shadow: 0 0 0 1px #7cc7e6 }

.swatch.rock {
  background: repeating-linear-gradient(-45deg, #48443f 0 4px, #6a655e 4px 5px);
  box-shadow: 0 0 0 1px #a39c91;
}

.note {
  --tone: var(--border);
  display: flex;
  flex-direction: column;
  justify-content: space-between;
  gap: 0.85rem;
  min-height: 14.5rem;
  padding: 1rem 1.1rem;
  border: 1px solid var(--tone);
  border-radius: var(--radius);
  background: var(--card);
  font-size: 1rem;
  line-height: 1.5;
}

/* A hint's two buttons share one row with Suppose. */
.note .row { --gap: 0.375rem }
.note button { padding-inline: 0.7rem }

.note[data-tone="trial"] { --tone: var(--lilac) }
.note[data-tone="hint"] { --tone: var(--amber) }
.note[data-tone="flaw"] { --tone: var(--coral) }
.note[data-tone="good"] { --tone: var(--mint) }
.note h3 { margin-bottom: 0.35rem; color: var(--tone); font-size: 1.3rem; letter-spacing: 0 }

.key { display: grid; gap: 0.35rem; margin: 0; padding: 0; list-style: none }
.key li { display: flex; align-items: center; gap: 0.7rem; margin: 0 }
.key canvas { flex: none; width: 2rem; aspect-ratio: 1; border-radius: 0.45rem }

.aids { display: grid; gap: 0.6rem; margin-bottom: 0.4rem; color: var(--muted-foreground) }

/* The dialogs */

dialog > header { display: flex; align-items: center; justify-content: space-between }
dialog h2 { font: 500 1.6rem var(--font-heading); letter-spacing: 0 }
dialog.overlay { width: min(60rem, 100vw - 1.5rem); max-width: none }

.listed {
  display: grid;
  grid-template-columns: repeat(auto-fill, minmax(min(8rem, 28%), 1fr));
  gap: 0.5rem;
  padding: 0;
  list-style: none;
}

.listed li { margin: 0 }

.dive-card {
  display: grid;
  align-content: start;
  width: 100%;
  height: 100%;
  padding: 0.45rem;
  border-radius: var(--radius);
  text-align: start;
  white-space: normal;
}

.dive-card:hover { background: var(--accent) }
.dive-card[aria-current] { box-shadow: inset 0 0 0 2px var(--amber) }
.dive-card canvas { width: 100%; aspect-ratio: 1; margin-bottom: 0.4rem; border-radius: 6px }
.dive-card small { color: var(--muted-foreground) }
.dive-card.mapped small { color: var(--mint) }

.uncharted {
  display: flex;
  flex-wrap: wrap;
  align-items: center;
  gap: 0.5rem;
  padding-top: 1rem;
  border-top: 1px solid var(--border);
}

.uncharted p { flex: 1 0 16rem; margin: 0 }

.help {
  display: grid;
  grid-template-columns: repeat(auto-fit, minmax(min(20rem, 100%), 1fr));
  gap: 1rem 2.5rem;
  font-size: 0.95rem;
}

.help .key { margin-bottom: 1rem }

@media (max-width: 48rem) {
  .page { width: auto; max-width: 36rem; padding-inline: 0.75rem }
  .masthead { height: 3.25rem }
  .masthead h1 { font-size: 1.1rem }
  .dive { grid-template: "heading" "stage" "panel" / minmax(0, 1fr); gap: 0.6rem }
  .heading h2 { font-size: 1.4rem }
  .note { min-height: 0; font-size: 0.95rem }
}

/* In a window that's wider than it's tall, the slate and the controls are all in view. The note
   gives up whatever height that takes, and its words scroll. */
@media (orientation: landscape) and (min-width: 568px) {
  .heading { white-space: nowrap }

  /* That leaves room for the masthead, the heading and the notice. */
  .controls { max-height: calc(100dvh - 13.25rem) }

  .note [role="status"] {
    display: flex;
    flex-direction: column;
    min-height: 0;
    margin-right: -0.6rem;
  }

  /* A phone has no scroll bars, so an arrow and a glow mark each edge that has more beyond it. The
     first two layers scroll with the words, and cover those marks when an end is reached. */
  .words {
    --cover: linear-gradient(var(--card), var(--card));
    --glow: rgb(157 185 199 / 0.35);
    padding-right: 0.6rem;
    overflow-y: auto;
    scrollbar-width: thin;
    background:
      var(--cover) top / 100% 0.75rem no-repeat local,
      var(--cover) bottom / 100% 0.75rem no-repeat local,
      conic-gradient(from 150deg at top, var(--amber) 60deg, #0000 0) top right / 0.6rem 0.5rem no-repeat,
      conic-gradient(from -30deg at bottom, var(--amber) 60deg, #0000 0) bottom right / 0.6rem 0.5rem no-repeat,
      radial-gradient(farthest-side at top, var(--glow), #0000) top / 100% 0.6rem no-repeat,
      radial-gradient(farthest-side at bottom, var(--glow), #0000) bottom / 100% 0.6rem no-repeat;
  }
}

/* A sideways phone, or any such window that's too short or too narrow for the full layout. */
@media (orientation: landscape) and (min-width: 568px) and (max-width: 48rem),
  (orientation: landscape) and (min-width: 568px) and (max-height: 36rem) {
  :root { --board-size: min(100dvh - 4rem, 100vw - 19.5rem) }

  .page { width: auto; max-width: calc(var(--board-size) + 28rem); padding-inline: 0.75rem }
  .masthead { height: 2.5rem }
  .masthead h1 { font-size: 1.1rem }

  /* The notice takes the title's place, since anywhere else it would cover part of the game. */
  .masthead:has(#unsaved) h1 { display: none }

  #unsaved {
    position: static;
    margin-left: 0;
    padding: 0.2rem 0.75rem;
    font-size: 0.875rem;
    line-height: 1.1;
    scroll-margin-top: 1rem;
  }

  .dive {
    grid-template: "stage heading" 1.375rem "stage panel" 1fr / var(--board-size) minmax(0, 1fr);
    gap: 0.375rem 0.75rem;
  }

  .heading { display: flex; align-items: baseline; gap: 0.5rem }
  .heading p { overflow: hidden; font-size: 0.7rem; letter-spacing: 0.06em; text-overflow: ellipsis }
  .heading h2 { font-size: 1.15rem }
  .stage { position: sticky; top: 0.5rem; align-self: start }
  .readout { margin-top: 0.2rem; font-size: 0.8rem }

  .controls {
    --room: calc(100dvh - 4.5rem);
    gap: 0.375rem;
    min-height: min(var(--room), 22rem);
    max-height: var(--room);
  }

  .pencils button { height: 2.25rem }
  .masthead > button, .controls button { min-height: 0; padding-inline: 0.6rem; font-size: 0.875rem }
  .masthead > button, .note button, .edits button { height: 2rem }

  .note {
    flex: auto;
    gap: 0.375rem;
    min-height: 0;
    padding: 0.5rem 0.75rem;
    font-size: 0.875rem;
    line-height: 1.4;
  }

  .note .row { --gap: 0.25rem; margin-inline: -0.375rem }
  .note button { padding-inline: 0.4rem }

  /* Hint gives up its icon so that "Fill in the rock" needn't take a row from the words. */
  .note .row:has(> :nth-child(4)) svg { display: none }

  .note h3 { margin-bottom: 0.125rem; font-size: 1.05rem }
  .words { overscroll-behavior-y: contain }
}

@import "stet/look";

@palette { color: #9a4420; gray: warm }

:root {
  --font-heading: "Iowan Old Style", "Palatino Linotype", Palatino, Georgia, serif;
  --green: #629c28;
  --gold: #efb823;
  --russet: #bd4a1c;
  --brown: #4d2c1b;
  --paper: #faf3e3;
  --soft-ink: #66543f;
  color-scheme: light;
}

.september { --sky: #86b8c9; --hills: #8a9c58; --meadow: #5d6b3a; --leaves: #7fa03c }
.october { --sky: #e2b476; --hills: #b07a45; --meadow: #6b6338; --leaves: #d9a52e }
.november { --sky: #d8906c; --hills: #8f5843; --meadow: #66543a; --leaves: #c4622a }
.december, .january, .february { --sky: #8296b5; --hills: #c2cede; --meadow: #d6dee8; --leaves: #a37b4f }
.march, .april, .may { --sky: #9ccfd2; --hills: #93b86b; --meadow: #5c5a38; --leaves: #a5dc52 }
.june, .july, .august { --sky: #69b0dc; --hills: #6f9f52; --meadow: #44602f; --leaves: #66b23c }

/* The acorns that didn't sprout sink into the grass. */
.may { --litter: 0.6 }
.june { --litter: 0.3 }
.july, .august { --litter: 0 }

.page {
  display: grid;
  grid-template-columns: 1fr auto 1fr;
  justify-items: center;
  align-items: end;
  height: 100dvh;
  overflow: clip;
  background: var(--sky);
  transition: background-color 2s;
}

.scene { position: relative; width: min(75dvh, 100vw - 38rem); aspect-ratio: 3 / 4 }

.side-column {
  z-index: 1;
  display: grid;
  gap: 0.75rem;
  align-self: end;
  width: 17.5rem;
  margin: 1.25rem 0.75rem;
}

.panel {
  display: grid;
  gap: 0.6rem;
  padding: 1rem;
  border-radius: 0.8rem;
  background: var(--paper);
  box-shadow: 0 0 0 1px #3a24101f, 0 0.5rem 1.5rem #2a170740;
}

.masthead h1 { margin: 0; font-size: 1.65rem; line-height: 1.1 }
.masthead p { margin: 0; color: var(--soft-ink); font-size: 0.88rem; line-height: 1.4 }

dialog { background: var(--paper) }
.toasts { --toasts-inset: 1rem 1rem auto auto }

/* A narrow window has one column, with the title in the sky and the controls on the grass. */
@media (max-width: 62rem), (orientation: portrait) {
  .page { grid-template-columns: 100%; align-content: start; gap: 0.6rem; height: auto; min-height: 100dvh; padding-bottom: 1rem }
  .side-column { display: contents }
  .scene { order: -1; width: min(100vw, max(58dvh, 26rem)) }
  .panel { z-index: 1; width: min(100% - 1.2rem, 34rem); padding: 0.75rem }
  .masthead { order: -2; gap: 0.15rem; margin-top: 0.6rem }
  .masthead h1 { font-size: 1.35rem }
}

/* In a short window, the panels close up, and the page scrolls if they still don't fit. */
@media (min-width: 62.01rem) and (max-height: 49rem) {
  .page { height: auto; min-height: 100dvh }
  .side-column { gap: 0.4rem; margin-block: 0.4rem }
  .panel { gap: 0.4rem; padding-block: 0.6rem }
}

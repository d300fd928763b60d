@import "stet/look";

@palette { color: #6f8cff; gray: cool }

:root {
  --font-size: 15px;
  --night: #05070f;
  --mark: #55b2ff;
  --reference: #ffa53d;
  --new: #5ee6a0;
  --pending: #ff7ac6;
}

/* The look's grays are tinted toward the night sky. */
.app {
  --background: #0e1220;
  --card: #0e1220;
  --popover: #151a2e;
  --muted: #1b2138;
  --secondary: #1f2640;
  --accent: #242c4a;
  --border: #252c47;
}

body { background: #0a0d18; }

/* On a wide screen the page fills the window, and each panel scrolls by itself. */
.app {
  display: flex;
  flex-direction: column;
  gap: 1rem;
  height: 100dvh;
  min-height: 42rem;
  padding: 1rem 1.25rem 1.25rem;
  background: radial-gradient(70rem 22rem at 20% -6rem, #1a2148, transparent) no-repeat;
}

.masthead { display: flex; flex-wrap: wrap; align-items: center; gap: 0.5rem 0.75rem; }
.masthead hgroup { flex: 1 1 16rem; min-width: 0; overflow-wrap: anywhere; }
.masthead h1 { margin: 0; font-size: 1.25rem; }
.masthead p { margin: 0; font-size: 0.85rem; }

.history, .files { display: flex; gap: 0.25rem; }

.emblem { display: flex; }
.emblem .dot { width: 1.6rem; height: 1.6rem; mix-blend-mode: plus-lighter; }
.emblem .mark { margin-left: -0.85rem; }

.workspace {
  display: grid;
  flex: 1;
  grid-template: minmax(0, 1fr) / minmax(0, 1fr) 25rem;
  gap: 1rem;
  min-height: 0;
}

.panel {
  display: flex;
  flex-direction: column;
  overflow: hidden;
  border: 1px solid var(--border);
  border-radius: 0.75rem;
  background: var(--card);
}

/* In their usual corner, toasts would cover the Accept button. */
.toasts { --toasts-inset: auto auto 4rem 2rem; }

.dot { display: inline-block; flex: none; width: 0.6rem; height: 0.6rem; border-radius: 50%; }
.dot.mark { background: var(--mark); }
.dot.reference { background: var(--reference); }
.dot.both { background: white; }

@media (max-width: 56rem) {
  .app { height: auto; padding: 0.75rem; }
  .workspace { grid-template: auto / minmax(0, 1fr); }
}

@media (max-width: 40rem) {
  .emblem { display: none; }
  .masthead hgroup { flex-basis: 12rem; }
  .masthead h1 { font-size: 1.05rem; }
  .masthead p { font-size: 0.75rem; }
  .history { gap: 0; }
  .files { flex: 1 1 100%; flex-wrap: wrap; justify-content: space-between; }
  .files button { padding-inline: 0.6rem; font-size: 0.875rem; }
}

/* The two halves of the Checks view share these. */
.check { display: flex; flex-direction: column; gap: 0.75rem; }
.check h2 { margin: 0; font-size: 1.05rem; }
.check p { margin: 0; font-size: 0.875rem; }
.plot { width: 100%; max-height: clamp(17rem, 100dvh - 31rem, 24rem); }
.plot .axis { fill: none; stroke: var(--border); }
.plot text { fill: var(--muted-foreground); font-size: 11px; text-anchor: middle; }

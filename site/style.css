@import "stet/look";

@palette { color: #4a4fc4; gray: warm }

:root {
  --radius: 10px;
  --font-size: 14px;
  --font-script: "Iowan Old Style", Charter, Georgia, serif;
}

html { background: light-dark(#f6f3ee, #131211); }

/* Each verdict has one color for marks, one for text and one for backgrounds, all over the page. */
.is-fine { --mark: light-dark(#a5a3ad, #77757f); --ink: var(--muted-foreground); --wash: var(--muted); }
.is-left-over { --mark: light-dark(#6b2a7a, #d9a0e8); }
.is-jarring { --mark: light-dark(#d6344c, #f4667a); --ink: var(--destructive); --wash: var(--destructive-soft); }
.is-uneven { --mark: light-dark(#e8a317, #f0b93f); --ink: var(--warning); --wash: var(--warning-soft); }
.is-smooth { --mark: light-dark(#1f9d8b, #3cc4ae); --ink: light-dark(#0d6e61, #63d6c3); --wash: var(--success-soft); }

.dashboard {
  display: grid;
  grid-template-columns: minmax(0, 1fr);
  gap: 1.25rem;
  max-width: 96rem;
  margin-inline: auto;
  padding: 1.25rem clamp(0.75rem, 2vw, 2rem) 4.5rem;
}

.masthead { display: flex; flex-wrap: wrap; align-items: center; gap: 0.75rem; }
.masthead hgroup { flex: 1 1 16rem; }
.masthead .row > button { background: var(--card); box-shadow: 0 0 0 1px var(--border); }
.masthead h1 { font: 700 1.6rem/1.15 var(--font-script); }

.logo {
  display: grid;
  place-items: center;
  width: 3rem;
  height: 3rem;
  border-radius: 14px;
  font-size: 1.6rem;
  background: var(--primary);
  color: var(--primary-foreground);
}

.panel {
  display: flex;
  flex-direction: column;
  gap: 0.75rem;
  min-width: 0;
  padding: 1rem;
  border: 1px solid var(--border);
  border-radius: 14px;
  background: var(--card);
}

.panel tr { --row-background: var(--card); }
.panel > header { display: flex; flex-wrap: wrap; justify-content: space-between; align-items: start; gap: 0.25rem 1rem; }
.panel > header h2 { font: 700 1.15rem/1.3 var(--font-script); }
hgroup { gap: 0; }
hgroup > p { margin-top: 0.15rem; }

.verdict {
  padding: 0.1rem 0.5rem;
  border-radius: 1rem;
  font-size: 0.8rem;
  font-weight: 600;
  white-space: nowrap;
  background: var(--wash);
  color: var(--ink);
}

.legend { display: flex; flex-wrap: wrap; gap: 0 0.9rem; margin: 0; padding: 0; list-style: none; }
.legend li { display: flex; align-items: center; gap: 0.3rem; margin: 0; font-size: 0.8rem; }
.legend li::before { content: ""; width: 9px; height: 9px; border-radius: 50%; background: var(--mark); }

/* With room to spare, the lists stay in view beside the charts and the prompts. */
.board { display: grid; grid-template-columns: minmax(0, 1fr); align-items: start; gap: 1rem; }

@media (width < 72rem) {
  .board > .lists { order: -1; max-height: 34rem; }
}

@media (width >= 72rem) {
  .board { grid-template: auto 1fr / minmax(0, 1fr) 27.5rem; }

  .board > .lists {
    grid-area: 1 / 2 / span 2;
    position: sticky;
    top: 1rem;
    max-height: calc(100dvh - 2rem);
  }
}

@import "stet/look";

@palette { color: #7c8cff; buttons: ink }

/* Each color means one thing, wherever it's used. */
:root {
  --stage: #0b0d16;
  --panel: #131624;
  --edge: #282d44;
  --suspect: #ff4d79;
  --suspect-text: #ff9db5;
  --popover: light-dark(#f6f7fc, #1b1f33);
  --card: light-dark(#f6f7fc, #1b1f33);
  --secondary: light-dark(#f6f7fc, #262b42);
  --muted: light-dark(#f6f7fc, #20253a);
}

.control { --line: #4fd2f4; }
.power { --line: #ffab40; }
.working { --status: #7be6a4; }
.unresponsive { --status: #cdb0ff; }
.unpowered { --status: #ff9d8a; }

html, body { background: var(--stage); }

.top {
  display: flex;
  flex-wrap: wrap;
  align-items: center;
  gap: 0.5rem;
  min-height: 3.5rem;
  padding: 0.5rem 1.25rem;
  border-bottom: 1px solid var(--edge);
  background: var(--panel);
}

.top h1 { display: flex; align-items: center; gap: 0.6rem; margin: 0 auto 0 0; font-size: 1.1rem; }

h3 { color: var(--muted-foreground); font-size: 0.72rem; letter-spacing: 0.09em; text-transform: uppercase; }

main { display: grid; grid-template: "foremost" "plot" "trace" "verdict" / minmax(0, 1fr); }

/* On a wide screen everything is in sight at once, and the panels scroll by themselves. */
@media (min-width: 960px) {
  .app { display: grid; grid-template-rows: auto minmax(0, 1fr); height: 100dvh; }

  main {
    grid-template:
      "plot verdict" minmax(50%, 1fr)
      "trace verdict" minmax(0, min(19rem, 38%))
      / minmax(0, 1fr) 24rem;
  }
}

@media (max-width: 600px) {
  .top { justify-content: space-between; gap: 0.4rem; padding-inline: 0.75rem; }
  .top h1 { width: 100%; }
  .top > button:not(.icon) { flex: 1 1 auto; }
}

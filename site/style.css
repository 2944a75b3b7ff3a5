@import "stet/look";

@palette { color: #7c8cff; gray: cool; buttons: ink }

/* Each color means one thing, wherever it's used. */
:root {
  --stage: #0b0d16;
  --panel: #131624;
  --edge: #282d44;
  --suspect: #ff4d79;
  --suspect-text: #ff9db5;
}

.control { --line: #4fd2f4; }
.power { --line: #ffab40; }
.working { --status: #7be6a4; }
.unresponsive { --status: #cdb0ff; }
.unpowered { --status: #ff9d8a; }

html, body { background: var(--stage); }

.top {
  display: flex;
  flex-wrap: wrap;
  align-items: center;
  gap: 0.5rem;
  min-height: 3.5rem;
  padding: 0.5rem 1.25rem;
  border-bottom: 1px solid var(--edge);
  background: var(--panel);
}

.top h1 { display: flex; align-items: center; gap: 0.6rem; margin: 0 auto 0 0; font-size: 1.1rem; }

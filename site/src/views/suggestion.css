.suggestion {
  display: grid;
  gap: 0.7rem;
  margin-top: 1rem;
  padding: 1rem;
  border: 1px solid #596190;
  border-radius: 12px;
  background: linear-gradient(160deg, #272d4e, #1a1e34);
}

h3, p { margin: 0; }
h3 { color: white; }
.question { font-size: 1.15rem; font-weight: 600; line-height: 1.3; min-height: 2.6em; }
.answers { display: grid; grid-template-columns: 1fr 1fr; gap: 0.6rem; }
.answer { flex-direction: column; gap: 0.35rem; height: auto; padding: 0.6rem; background: #0b0d16a0; }
.answer:hover { border-color: white; }
.answer strong { font-size: 1.1rem; }
.dots { display: flex; flex-wrap: wrap; justify-content: center; gap: 4px; }
.dots i { width: 8px; height: 8px; border-radius: 50%; background: #3a4060; }
.dots .left { background: var(--suspect); }
.others { display: flex; justify-content: space-between; font-size: 0.85rem; }
label { margin: 0; color: var(--muted-foreground); font-size: 0.85rem; }

.pair { display: grid; grid-template-columns: repeat(2, minmax(0, 1fr)); gap: 0.75rem; }
.pair:empty { display: none; }
input, select { width: 100%; min-width: 0; }
.segmented { flex-wrap: wrap; }
.per-feed { grid-column: 2; }

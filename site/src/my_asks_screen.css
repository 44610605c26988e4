.lists { display: flex; flex-wrap: wrap; gap: 2rem 2.5rem; align-items: start }
.lists > * { min-width: 0 }
.own { flex: 3 1 24rem; gap: 2rem }
.lists > .card { flex: 2 1 18rem }

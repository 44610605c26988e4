.campaign { display: flex; flex-wrap: wrap; gap: 1.25rem 2.5rem; align-items: center; justify-content: center; color: inherit; text-decoration: none }
.campaign:hover { border-color: var(--primary) }
.campaign > .stack { flex: 1 1 18rem; min-width: 0 }
.campaign h2 { font-size: 1.5rem; overflow-wrap: anywhere }

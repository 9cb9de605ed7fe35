.profile { display: grid; grid-template-columns: minmax(0, 1fr); gap: 0.75rem; outline: none; overflow-wrap: anywhere }
header { display: flex; flex-wrap: wrap; gap: 0.25rem; align-items: center }
hgroup { flex: 1 1 14rem; margin: 0 }
h2, p { margin: 0 }

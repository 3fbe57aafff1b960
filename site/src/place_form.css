.place { display: flex; flex-flow: row wrap; align-items: end; gap: .5rem; max-width: 28rem }
.place > label { flex: 1 1 9rem }

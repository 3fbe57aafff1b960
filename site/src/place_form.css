.place { display: flex; flex-flow: row wrap; gap: .5rem; max-width: 28rem }
.place > label { flex: 1 1 9rem }
.place > button { align-self: end }

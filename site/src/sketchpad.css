header { display: flex; align-items: center; justify-content: space-between }
h2 { margin: 0; font-size: 1.05rem }

.steps { display: flex; gap: 0.3rem }
.wipe { flex: 1 }

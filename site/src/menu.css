.menu { display: flex; gap: 0.3rem; padding: 0.6rem }
.walk { flex: 1 }

.menu { display: flex; gap: 0.3rem; padding: 0.6rem }

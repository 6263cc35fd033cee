.toolbar { display: flex; align-items: center; gap: 0.125rem }

.browse { display: flex; flex-wrap: wrap; justify-content: space-between; gap: 0.4rem; }

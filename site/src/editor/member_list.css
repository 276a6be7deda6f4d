.additions { display: flex; flex-wrap: wrap; gap: 0.3rem }

.names { display: flex; flex-wrap: wrap; gap: 0.35rem; margin-top: 0.5rem }

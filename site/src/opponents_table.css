.badges { display: inline-flex; flex-wrap: wrap; justify-content: end; gap: 0.25rem }

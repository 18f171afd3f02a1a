.fixed-note { display: grid; align-content: start; justify-items: start; gap: .25rem }

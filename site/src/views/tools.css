.tools { display: flex; flex-flow: row nowrap; align-items: center; gap: 0.1rem; margin: 0; padding: 0; border: 0 }

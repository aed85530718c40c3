section { display: grid; grid-template-columns: minmax(0, 1fr); gap: 0.25rem; }
header { display: flex; gap: 0.25rem; align-items: center; }
h2 { margin: 0 auto 0 0; font-size: 1.2rem; font-weight: 400; }

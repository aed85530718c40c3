section { position: relative; display: grid; grid-template-columns: minmax(0, 1fr); gap: 0.25rem; }
header { display: flex; gap: 0.25rem; align-items: center; }
h2 { margin: 0 auto 0 0; font-size: 1.2rem; font-weight: 400; }

/* All six columns have to fit beside the box. */
section :global(th), section :global(td) { width: auto; min-width: 0; height: auto; padding: 0.25rem 2px; font-size: 0.75rem; white-space: normal; }
section :global(th) { font-size: 0.7rem; vertical-align: bottom; }
section :global(tr > :nth-child(2)) { padding-left: 0.5rem; }
section :global(tr), section :global(th), section :global(td) { background: #070911; }

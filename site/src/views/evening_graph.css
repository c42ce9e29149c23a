.framed { overflow: hidden }
.framed :global([role="tablist"]) { padding-inline: 1rem }
.framed :global([role="tabpanel"]) { margin: 0; padding: 0; overflow-x: auto }
.sheet { min-width: 64rem }
.now { stroke: var(--primary-text); stroke-width: 2 }

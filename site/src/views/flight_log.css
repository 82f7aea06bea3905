.log :global(:is(th, td):last-child) { padding-inline-end: 1rem }

.ranking { max-height: 19rem }
.player { color: var(--primary-text); font-weight: 550; text-align: start; overflow-wrap: anywhere }
.ranking :global(:is(th, td):not(:first-child)) { padding-inline-start: .4rem }
.ranking :global(:is(th, td):not(:last-child)) { padding-inline-end: .2rem }
.ranking :global(.wrap) { min-width: 4.5rem }

.season-table { max-height: 75dvh; --place: 2.9rem; --player: clamp(6.5rem, 30vw, 15rem); --row-background: var(--background) }
.season-table :global(tr:has(#my-row)) { --row-background: color-mix(in oklab, var(--primary) 16%, var(--background)); font-weight: 650 }
.season-table :global(:is(th, td):not(:first-child)) { padding-inline: .5rem }
.season-table :global(th:nth-child(n + 4)) { white-space: normal }

/* The data table can pin one column, and this needs three. Fixed widths say where each one sticks. */
.season-table :global(:is(th, td):nth-child(-n + 3)) { position: sticky; z-index: 1; background: var(--row-background) }
.season-table :global(thead th:nth-child(-n + 3)) { z-index: 3 }
.season-table :global(:is(th, td):nth-child(1)) { inset-inline-start: 0; width: var(--place); min-width: var(--place); padding-inline: 0 .3rem }
.season-table :global(:is(th, td):nth-child(1))::before { content: ""; position: absolute; inset-block: 0; inset-inline-end: 100%; width: 1rem; background: inherit }
.season-table :global(:is(th, td):nth-child(2)) { inset-inline-start: var(--place); width: var(--player); min-width: var(--player); max-width: var(--player); overflow-wrap: anywhere }
.season-table :global(:is(th, td):nth-child(3)) { inset-inline-start: calc(var(--place) + var(--player)); width: 3.5rem; border-inline-end: 1px solid var(--border) }

/* This keeps it clear of the table's header, and of a phone's bars. */
#my-row { scroll-margin-block: 8rem }

.season-table { max-height: 75dvh }
.season-table :global(tr:has(#my-row)) { --row-background: color-mix(in oklab, var(--primary) 16%, var(--background)); font-weight: 650 }

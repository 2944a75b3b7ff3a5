/* The zoom buttons go in the left corner, since the distros fill the right one. */
.frame :global(div:has(> button)) { inset: auto auto 0.6rem 1.25rem; }

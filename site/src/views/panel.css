.panel { position: sticky; top: 0.75rem; z-index: 5; display: grid; gap: 0.6rem; padding: 0.9rem 1rem; border-top: 3px solid var(--green); }
.panel header { align-items: center; }
.panel :global(h2) { margin: 0; font-size: 1.15rem; font-weight: 700; }
.panel :global(.row) { --gap: 0.4rem; }
.hint { margin: 0; font: italic 1.08rem/1.4 var(--font-heading); color: var(--green); }

@media (max-width: 60rem) {
  .panel { position: fixed; inset: auto 0 0; max-height: 50dvh; overflow: auto; box-shadow: 0 -2px 12px #4a402055; }
}

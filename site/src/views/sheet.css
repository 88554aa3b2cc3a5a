.sheet { --minute: 0.086rem; --head: 3.1rem; }
.sheet > header { display: flex; flex-wrap: wrap; align-items: baseline; justify-content: space-between; column-gap: 1rem; }
h2 { margin: 0 0 0.5rem; font-size: 1.8rem; }
.tally { margin: 0 0 0.5rem; font: italic 1rem var(--font-heading); color: var(--faded); }

.courts { display: flex; overflow: auto hidden; border-block: 2px solid var(--ink); }
.courts header { height: var(--head); padding: 0.45rem 0.5rem 0; border-bottom: 1px solid var(--ink); }
h3 { margin: 0; font-size: 1.02rem; font-weight: 700; line-height: 1.2; white-space: nowrap; overflow: hidden; text-overflow: ellipsis; }

.hours { position: sticky; left: 0; z-index: 3; flex: 0 0 2.8rem; background: var(--paper); }
.hours div { height: calc(60 * var(--minute)); padding-top: 0.15rem; font-size: 0.75rem; color: var(--faded); border-bottom: 1px solid var(--rule); }

.court { flex: 1 0 10rem; min-width: 0; border-left: 1px solid var(--rule); }
.lane { position: relative; height: calc(var(--minutes) * var(--minute)); background: var(--shade); }
.lane > div { position: absolute; inset-inline: 0; top: calc(var(--from) * var(--minute)); height: calc(var(--minutes) * var(--minute)); }

.open {
  background: linear-gradient(to top, var(--shade) 1px, var(--paper) 1px) 0 0 / 100% calc(30 * var(--minute));
}

.session { background: var(--paper); border-bottom: 1px solid var(--rule); box-shadow: 0 -1px var(--rule); }

.free { width: 100%; height: 100%; padding: 0 0.5rem; border-radius: 0; font-size: 0.75rem; font-style: italic; text-align: start; color: var(--green); }

.wet {
  display: flex;
  align-items: baseline;
  justify-content: space-between;
  padding: 0.5rem;
  font-size: 0.75rem;
  color: var(--rain);
  background: repeating-linear-gradient(115deg, #e8f0f5 0 7px, #d0e0eb 7px 8px);
}

/* A suspended match is drawn over the wet time. */
.wet > * { z-index: 1; }
.wet button { font-size: inherit; color: inherit; text-decoration: underline; }
.past { border-bottom: 2px solid var(--clay); pointer-events: none; }

.match { display: grid; grid-template-columns: 100%; overflow: hidden auto; }

.match button {
  width: 100%;
  height: 100%;
  gap: 0;
  border-radius: 0;
  opacity: 1;
  display: grid;
  place-content: center;
  padding: 0 0.4rem;
  text-align: center;
  font-family: var(--font-heading);
  color: var(--green);
  background: var(--pale-green);
  border-bottom: 1px solid var(--paper);
}

.match small { font: italic 0.72rem/1.2 var(--font-sans); white-space: normal; color: var(--faded); }
.match .suspended { font-weight: 600; color: var(--rain); }
.match button:focus-visible { outline-offset: -2px; }
.match button:hover:enabled { background: var(--pale-ball); }

footer { display: flex; flex-wrap: wrap; gap: 0.2rem 1.5rem; padding-top: 0.6rem; font-size: 0.78rem; color: var(--faded); }
.pin-mark { padding-left: 0.5rem; box-shadow: inset 3px 0 var(--green); }

@media screen {
  .imprint { display: none; }

  /* On a screen the courts are one row that scrolls. */
  .leaf { display: contents; }
  .leaf + .leaf .hours { display: none; }
}

@media print {
  .sheet { --minute: 0.068rem; }
  .courts { display: block; overflow: visible; }
  .leaf { display: flex; break-inside: avoid; }
  .leaf + .leaf { border-top: 2px solid var(--ink); }
  .court { flex-basis: 0; }
}

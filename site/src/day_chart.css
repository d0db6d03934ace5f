/* A reversed row starts out scrolled to its end, which is where today is. */
.scroller { display: flex; flex-direction: row-reverse; overflow-x: auto }
.lanes { flex: 1 0 auto; position: relative; padding-bottom: 0.25rem }
.lane { display: flex; align-items: center; min-height: 2.5rem }
.charged-lane { margin-top: 0.25rem; padding-top: 0.5rem; border-top: 1px solid var(--border) }

.lane-name {
  position: sticky;
  left: 0;
  z-index: 1;
  flex: none;
  align-self: stretch;
  align-content: center;
  width: min(12rem, 30vw);
  padding: 0.25rem 0.75rem 0.25rem 0;
  overflow-wrap: anywhere;
  background: var(--card);
  font-size: 0.85rem;
  line-height: 1.2;
}

.lane-name small { display: block; color: var(--muted-foreground) }

.cell { flex: 1 0 auto; width: 1.9rem; max-width: 3.25rem; margin-inline: 1px; border-radius: 4px }
.date { display: grid; text-align: center; font-size: 0.85rem; line-height: 1.2 }
.date > * { font-size: 0.7rem }
.date > span { color: var(--muted-foreground) }
.bar { height: 0.8rem }
.tile { display: grid; place-items: center; height: 2rem; color: #4a2c00 }

.legend { display: flex; flex-wrap: wrap; gap: 0.25rem 1.25rem; color: var(--muted-foreground); font-size: 0.85rem }

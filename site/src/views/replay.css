/* It lies above the lanes, which are tall, so that the picture can be seen while it's wound. */
.on_diagram { position: absolute; bottom: calc(100% + 20px); width: var(--length); height: 1.4rem; max-width: 100%; }

/* The middle of its thumb, and not the edge, should reach each end. */
.on_diagram input { display: block; width: calc(100% + 16px); max-width: none; height: 100%; min-height: 0; margin: 0 -8px; }

.under_picture { display: flex; align-items: center; gap: 0.4rem; padding: 0 0.9rem 2px; }
.under_picture input { flex: 1; min-width: 0; max-width: none; height: 2.25rem; min-height: 0; margin: 0; }
.under_picture span { width: 3.2em; font-size: 0.85rem; font-variant-numeric: tabular-nums; text-align: right; white-space: nowrap; }

.caption {
  position: absolute;
  top: 0.7rem;
  left: 0.7rem;
  padding: 0.2rem 0.8rem;
  border-radius: 1rem;
  background: var(--paper);
  font-weight: 600;
}

.stage {
  position: relative;
  height: 100%;
  overflow: hidden;
  container-type: inline-size;
  background:
    radial-gradient(var(--stage-dot) 1px, transparent 1.2px) center / 24px 24px,
    radial-gradient(ellipse at center, var(--stage-middle), var(--stage-edge));
}

canvas { position: absolute; inset: 0; width: 100%; height: 100%; outline-offset: -3px; cursor: grab; touch-action: none }
canvas.over-part { cursor: pointer }

.no-graphics { position: absolute; inset: 22% 15% auto; text-align: center; color: var(--muted-foreground) }

.balloons, .legend, .name-tag { pointer-events: none }

.leader { position: absolute; width: 1px; background: var(--foreground) }
.leader .balloon { translate: -50% -50% }
.leader.replaces .balloon { border-color: var(--primary); background: var(--primary); color: var(--primary-foreground) }

.twin-tag {
  position: absolute;
  display: flex;
  align-items: center;
  gap: 0.25rem;
  width: max-content;
  max-width: 144px;
  min-height: 0;
  padding: 0.15rem 0.55rem;
  border: 1px solid var(--twin);
  border-radius: 1rem;
  background: var(--card);
  color: var(--twin-text);
  font-size: 0.75rem;
  translate: -50% -25%;
}

.twin-tag :global(svg) { display: block; width: 0.8rem; height: 0.8rem }
.twin-tag .words { overflow: hidden; text-overflow: ellipsis; white-space: nowrap }

.name-tag {
  position: absolute;
  padding: 0.15rem 0.5rem;
  border-radius: 0.4rem;
  background: var(--foreground);
  color: var(--background);
  font-size: 0.8rem;
  white-space: nowrap;
  translate: -50% 1.4rem;
}

.legend {
  position: absolute;
  inset: 0.5rem auto auto 0.75rem;
  max-width: calc(100% - 1.5rem);
  padding: 0.2rem 0.6rem;
  border-radius: 0.6rem;
  background: var(--card);
  font-size: 0.82rem;
}

.color-key { display: flex; flex-wrap: wrap; gap: 0 1rem; margin: 0; padding: 0; list-style: none; font-weight: 550 }
.legend p { margin: 0; color: var(--muted-foreground) }
.color-key li::before { content: ""; display: inline-block; width: 0.7rem; height: 0.7rem; margin-inline-end: 0.4rem; border-radius: 50% }
.replaced::before { background: var(--replaced) }
.chosen::before { background: var(--chosen) }
.faded::before { background: var(--muted-foreground); opacity: 0.3 }
.twin::before { background: var(--twin) }
.current::before { background: var(--current) }

/* On a phone, the buttons are under the legend, which has room for two lines. */
@media (max-width: 30rem) {
  .legend:has(li:nth-child(3)) p { display: none }
}

@media print {
  .stage { height: 9cm; background: none }
  canvas { object-fit: contain }
  .balloons, .stage :global(.job-balloons), .twin-tag, .legend p { display: none }
}

.stage {
  position: relative;
  height: 100%;
  overflow: hidden;
  background:
    radial-gradient(var(--stage-dot) 1px, transparent 1.2px) center / 24px 24px,
    radial-gradient(ellipse at center, var(--stage-middle), var(--stage-edge));
}

canvas { position: absolute; inset: 0; width: 100%; height: 100% }

.no-graphics { position: absolute; inset: 22% 15% auto; text-align: center; color: var(--muted-foreground) }

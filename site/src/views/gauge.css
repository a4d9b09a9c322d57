.gauge { display: grid; gap: 0.4rem; }
.reading, .ends { display: flex; justify-content: space-between; gap: 0.5rem; }
.reading { font-size: 0.95rem; font-variant-numeric: tabular-nums; }
.ends { color: var(--muted-foreground); font-size: 0.8rem; line-height: 1; }

.scale { position: relative; height: 1.1rem; isolation: isolate; }
.track { --corners: 0.3rem; position: absolute; inset: 0; z-index: -1; }
.scale::before, .scale i { position: absolute; top: 50%; translate: -50% -50%; }

.scale::before {
  content: "";
  left: 50%;
  width: 2px;
  height: 1.7rem;
  background: var(--foreground);
}

.pin {
  width: 1.1rem;
  height: 1.1rem;
  border: 3px solid #161616;
  border-radius: 50%;
  background: white;
  box-shadow: 0 0 0 1.5px white;
  transition: left 0.4s;
}

.earlier {
  width: 0.5rem;
  height: 0.5rem;
  border: 1px solid #161616;
  border-radius: 50%;
  background: white;
  opacity: 0.7;
}

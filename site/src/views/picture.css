.picture { display: block; width: 100%; border-radius: var(--radius); }

.line { fill: none; stroke-linecap: round; stroke-linejoin: round; }
.mortar { stroke: black; opacity: 0.07; }

.yesterday, .today { fill-rule: evenodd; }
.chalk { fill: none; stroke: white; stroke-width: 1; stroke-dasharray: 3 2; opacity: 0.75; }
.chalk.on-light { stroke: #4a4038; }

.tape { fill: white; stroke: #161616; stroke-width: 1; stroke-linejoin: round; }

@media (prefers-reduced-motion: no-preference) {
  .scene { transition: transform 0.6s; }
  .today { animation: fade-in 0.45s ease-out; }
  .tape { animation: fade-in 0.3s 3 alternate; }
}

@keyframes fade-in {
  from { opacity: 0; }
}

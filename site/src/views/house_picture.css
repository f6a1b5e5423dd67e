svg {
  display: block;
  width: 100%;
  border-radius: 0.7rem;
  stroke-linecap: round;
  stroke-linejoin: round;
}

.sky { fill: #0a1230; }
.star, .moon { fill: #e8edff; }
.sun { fill: #fff0b8; }
.ground { fill: #2a3557; }

.cool-room { fill: #2c4477; }
.warm-room { fill: #e9b565; }
.walls { fill: none; stroke: #e3e8f5; stroke-width: 3; }
.bed { fill: none; stroke: #141b31; stroke-width: 3; }
.window { fill: #141b31; }

.leaks path { fill: none; stroke: #ffd37a; stroke-width: 1.5; stroke-dasharray: 5 5; opacity: 0.7; }
.leaks.still { display: none; }

.pump, .backup { fill: #141b31; stroke: #66719a; stroke-width: 1.8; }
.backup path { fill: none; }
.pump.on { stroke: #5cc8f5; }
.backup.on { stroke: #ff6a45; filter: drop-shadow(0 0 4px #ff4a1f); }
.fan { stroke-width: 3; transform-box: fill-box; transform-origin: center; }
.pipe { stroke-width: 3; }

@media (prefers-reduced-motion: no-preference) {
  .pump.on .fan { animation: spin 0.9s linear infinite; }
  .leaks path { animation: drift 1.4s linear infinite; }
}

@keyframes spin { to { rotate: 1turn; } }
@keyframes drift { to { stroke-dashoffset: -10; } }

.chart { container-type: inline-size; display: grid; grid-template-columns: minmax(0, 1fr); gap: 0.55rem; padding-inline: 3rem 0.6rem; }
.chart :global(#temperature) { height: 10rem; margin-block: 0.3rem 0.7rem; }
.chart :global(#power) { height: 8rem; margin-top: 0.3rem; }

.morning { fill: var(--indoor); opacity: 0.06; }
.backup-on { fill: var(--backup); opacity: 0.13; }
.wake-line { stroke: var(--indoor); opacity: 0.5; }

.flag { position: absolute; padding: 0.1rem 0.45rem; font-size: 0.8rem; }
.wake { bottom: 0; color: var(--indoor); }
.wake b { white-space: nowrap; }
.joins { top: 0; border: 1px solid; border-radius: 0 0.4rem 0.4rem 0; color: var(--backup); background: var(--panel); white-space: nowrap; }
.joins.leftward { translate: -100% 0; border-radius: 0.4rem 0 0 0.4rem; }

.hours { position: relative; height: 2.3rem; font-size: 0.75rem; color: var(--muted-foreground); }
.hour { position: absolute; display: grid; translate: -50% 0; text-align: center; white-space: nowrap; }
.hour b { font-weight: 500; color: var(--foreground); }
.row-name { position: absolute; left: -3.6rem; top: 1lh; }

.modes { position: relative; height: 0.9rem; overflow: hidden; border-radius: 0.3rem; }
.modes div { position: absolute; height: 100%; background: var(--paint); print-color-adjust: exact; }

@container (width < 44rem) {
  .minor { display: none; }
}

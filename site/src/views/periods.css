.price-0 { --paint: color-mix(in srgb, var(--price) 14%, var(--panel)); }
.price-1 { --paint: color-mix(in srgb, var(--price) 24%, var(--panel)); }
.price-2 { --paint: color-mix(in srgb, var(--price) 34%, var(--panel)); }
.price-3 { --paint: color-mix(in srgb, var(--price) 44%, var(--panel)); }
.price-4 { --paint: color-mix(in srgb, var(--price) 54%, var(--panel)); }

.prices { position: relative; height: 1.2rem; overflow: hidden; border-radius: 0.3rem; }

.prices div {
  container-type: inline-size;
  position: absolute;
  height: 100%;
  font-size: 0.75rem;
  line-height: 1.2rem;
  text-align: center;
  background: var(--paint);
  print-color-adjust: exact;
}

.prices div + div { border-inline-start: 1px solid var(--price); }
.price-line { stroke: var(--price); stroke-dasharray: 2 3; }

@container (width < 2.3rem) {
  .prices span { display: none; }
}

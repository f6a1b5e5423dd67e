.price-0 { --paint: color-mix(in srgb, var(--price) 14%, var(--panel)); }
.price-1 { --paint: color-mix(in srgb, var(--price) 24%, var(--panel)); }
.price-2 { --paint: color-mix(in srgb, var(--price) 34%, var(--panel)); }
.price-3 { --paint: color-mix(in srgb, var(--price) 44%, var(--panel)); }
.price-4 { --paint: color-mix(in srgb, var(--price) 54%, var(--panel)); }

.prices { position: relative; height: 1.2rem; overflow: hidden; border-radius: 0.3rem; }

.prices div {
  container-type: inline-size;
  position: absolute;
  height: 100%;
  font-size: 0.75rem;
  line-height: 1.2rem;
  text-align: center;
  background: var(--paint);
}

.prices div + div { border-inline-start: 1px solid var(--price); }
.price-line { stroke: var(--price); stroke-dasharray: 2 3; }

@container (width < 2.3rem) {
  .prices span { display: none; }
}

/* Even the cheapest shade has to stand out, so a price is written on the plain background. */
@media (forced-colors: active) {
  .price-0 { --paint: light-dark(#d666a8, #a63f78); }
  .price-1 { --paint: light-dark(#bc418a, #c95c98); }
  .price-2 { --paint: light-dark(#98276a, #e582b9); }
  .price-3 { --paint: light-dark(#6e1549, #f7add6); }
  .price-4 { --paint: light-dark(#420829, #ffdcef); }
  .prices span { padding-inline: 0.15rem; color: CanvasText; background: Canvas; }
  .prices div + div { border-color: Canvas; }
  .price-line { stroke-width: 2; }
}

.slider + .slider { margin-block-start: 0.5rem }

p { margin: 0 }
.heading { display: flex; gap: 0.5rem; align-items: baseline; font-variant-numeric: tabular-nums }
.heading small { margin-inline-start: auto; color: var(--muted-foreground) }
.limits { min-height: 1lh; font-size: 0.8rem; color: var(--muted-foreground) }

/* The bands stop half a thumb short of each end, so that they line up with the thumb's middle. */
.track { --thumb: 18px; position: relative; display: grid; align-items: center; height: 24px }
.track svg {
  position: absolute;
  inset-inline-start: calc(var(--thumb) / 2);
  width: calc(100% - var(--thumb));
  height: 7px;
  border-radius: 4px;
  background: var(--accent);
}
.track :global(rect) { fill: var(--state) }

input { position: relative; width: 100%; height: 24px; min-height: 0; margin: 0; appearance: none; background: none; cursor: pointer }
input::-webkit-slider-runnable-track { height: var(--thumb); background: none }
input::-moz-range-track { background: none }
input::-webkit-slider-thumb { appearance: none; box-sizing: border-box; width: var(--thumb); height: var(--thumb); margin: 0; border: 2px solid var(--thrust); border-radius: 50%; background: #fff }
input::-moz-range-thumb { box-sizing: border-box; width: var(--thumb); height: var(--thumb); border: 2px solid var(--thrust); border-radius: 50%; background: #fff }

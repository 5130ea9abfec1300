figure { margin: 0; padding: 2.9rem var(--margin) 0.8rem; border-top: 1px solid var(--border); }

figcaption {
  margin-top: 2.4rem;
  color: var(--muted-foreground);
  font-size: 0.8rem;
  text-align: center;
}

/* The rulers are boxwood and steel by night too, so their colors don't follow the theme. */
.rulers {
  --inset: 1.75rem;
  position: relative;
  container-type: inline-size;
  border-radius: 0.4rem;
  box-shadow: 0 3px 8px -3px #0006;
}

.rulers:has(:focus-visible) { outline: 2px solid var(--ring); outline-offset: 3px; }
.face { position: relative; padding-inline: var(--inset); overflow: hidden; }

.upper {
  color: #43300c;
  background: linear-gradient(#f6dfa4, #eccb7e);
  border-radius: 0.4rem 0.4rem 0 0;
}

.lower {
  color: #12375f;
  background: linear-gradient(#c5d8ec, #dfeaf6);
  border-top: 1px solid #0007;
  border-radius: 0 0 0.4rem 0.4rem;
}

.title {
  position: absolute;
  left: 0.6rem;
  font: italic 600 1rem / 1.4 var(--font-math);
  white-space: nowrap;
}

.upper .title { top: 0; }
.lower .title { bottom: 0; }

svg { display: block; overflow: visible; }
line { stroke: currentColor; }
text { fill: currentColor; font-size: 12.5px; text-anchor: middle; }

.sparse { display: none; }

@container (max-width: 46rem) {
  .roomy { display: none; }
  .sparse { display: inline; }
}

.track { position: absolute; inset: 0 var(--inset); }

.hairline {
  position: absolute;
  inset-block: -0.4rem;
  width: 2px;
  margin-left: -1px;
  background: #cf3527;
}

.flag {
  position: absolute;
  max-width: 100%;
  padding: 0.1rem 0.55rem;
  overflow: hidden;
  color: #fff;
  background: #cf3527;
  border-radius: 0.3rem;
  font: 1rem / 1.4 var(--font-math);
  text-overflow: ellipsis;
  white-space: nowrap;
}

.above { bottom: calc(100% + 0.3rem); }
.below { top: calc(100% + 0.3rem); }

/* The slider is invisible. It overhangs by half its thumb, so that the thumb is on the hairline. */
input {
  position: absolute;
  inset: -2rem -1.5rem;
  width: calc(100% + 3rem);
  max-width: none;
  height: calc(100% + 4rem);
  margin: 0;
  padding: 0;
  appearance: none;
  opacity: 0;
  cursor: ew-resize;
  touch-action: pan-y;
}

input::-webkit-slider-thumb { width: 3rem; height: 11rem; appearance: none; }
input::-moz-range-thumb { width: 3rem; height: 11rem; border: 0; }

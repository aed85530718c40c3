.lever { display: grid; grid-template-columns: repeat(3, 1fr); gap: 0.25rem; flex: 1 1 16.5rem; max-width: 24rem; }

.lever input {
  grid-column: 1 / -1;
  appearance: none;
  width: 100%;
  height: 2.25rem;
  margin: 0;
  cursor: grab;
  overflow: visible;
  background:
    linear-gradient(90deg, var(--backward), var(--rule) 45% 55%, var(--forward)) center / 100% 6px no-repeat,
    linear-gradient(90deg, #56628a 2px, transparent 0) calc(0.625rem - 1px) center / calc((100% - 1.25rem) / 6) 18px repeat-x;
  --handle: linear-gradient(90deg, #8a6a2c, #f6dfa0 45%, #a8823a);
}

.lever input::-webkit-slider-runnable-track { background: none; }
.lever input::-moz-range-track { background: none; }
.lever input::-webkit-slider-thumb { appearance: none; border: 0; box-shadow: none; width: 1.25rem; height: 2.25rem; border-radius: 6px; background: var(--handle); }
.lever input::-moz-range-thumb { border: 0; width: 1.25rem; height: 2.25rem; border-radius: 6px; background: var(--handle); }

/* A press goes by its place on the track, and not by the handle. grab_handle in typing.stet says why. */
.lever input::-webkit-slider-thumb { pointer-events: none; }

.tools { display: grid; gap: 0.6rem; justify-items: center; }

/* The tools are snug, so that all five share a row with the stamps and the lever, and fit a phone. */
[aria-label="Tool"] button { padding-inline: 0.35rem; gap: 0.2rem; }
@media (max-width: 24rem) {
  [aria-label="Tool"] button { flex-direction: column; gap: 0; min-width: 3.75rem; height: auto; padding-block: 0.25rem; }
}

.inks { display: flex; gap: 0.4rem; }
.inks button { width: 1.5rem; height: 1.5rem; min-height: 0; border: 1px solid #fff3; border-radius: 50%; }
.inks button[aria-pressed="true"] { box-shadow: 0 0 0 2px #070911, 0 0 0 4px white; }

/* The refusal has its room kept, so that it doesn't move a button that's being pressed. */
.turning-point { display: flex; gap: 0.5rem; align-items: center; }
.turning-point label { display: flex; gap: 0.5rem; align-items: center; white-space: nowrap; }
.turning-point input { width: 4.25rem; text-align: right; }
.turning-point small { width: 9.5rem; margin: 0; line-height: 1.2; }

.steps { display: flex; gap: 0.25rem; }

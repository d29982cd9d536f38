.wood {
  --glow: #fff8d9;
  --bark: #74502f;
}

.morning {
  --zenith: #a6d8e2; --horizon: #fdeec6;
  --far: #bfd9ae; --near: #97c190; --ground: #6fa663; --leaves: #69a354;
}

.noon {
  --zenith: #6db8ea; --horizon: #ddf2f4;
  --far: #a8d3b8; --near: #7ab789; --ground: #5c9f50; --leaves: #4f9645;
}

.autumn {
  --zenith: #f0bb7c; --horizon: #fceac2;
  --far: #e4c488; --near: #c5a160; --ground: #96893f; --leaves: #d9812c;
}

.dusk {
  --zenith: #7d68b3; --horizon: #fbbd9d; --glow: #ffdfb0; --bark: #553a40;
  --far: #bd8fa8; --near: #8b6c9a; --ground: #55617a; --leaves: #566880;
}

.night {
  --zenith: #1a2050; --horizon: #52619f; --glow: #f4efd2; --bark: #3d3142;
  --far: #3b4b85; --near: #2b3c6b; --ground: #254555; --leaves: #2b5560;
}

.zenith { stop-color: var(--zenith); }
.horizon { stop-color: var(--horizon); }
.glow { fill: var(--glow); }
.cloud { fill: white; opacity: 0.55; }
.far { fill: var(--far); }
.near { fill: var(--near); }
.ground { fill: var(--ground); }
.bark { fill: var(--bark); }
.leaves { fill: var(--leaves); }
.deep-leaves { fill: color-mix(in srgb, var(--leaves) 80%, black); }
.grain, .grass { fill: none; stroke: #0003; stroke-width: 2; stroke-linecap: round; }

.sketch {
  display: block;
  width: 100%;
  height: 100%;
  background: linear-gradient(color-mix(in srgb, var(--tone) 34%, white), color-mix(in srgb, var(--tone) 14%, white));
}

.floor { fill: color-mix(in srgb, var(--tone) 40%, white) }
.shade { fill: color-mix(in srgb, var(--tone) 32%, white) }
.glow { fill: #fffaf0a8 }
.line { stroke: var(--tone); stroke-width: 1.4 }
.figure { fill: var(--tone) }
.hair { fill: #3a2320 }
.trousers { fill: color-mix(in srgb, var(--tone) 55%, black) }
.shirt { fill: #fffaf0 }
.face { fill: #cf9468 }
.arms { fill: none; stroke: #cf9468; stroke-width: 2.2; stroke-linecap: round }
.gold { fill: #dfa21c }
.ruffle { fill: none; stroke: #ffffff90 }
.stem { fill: none; stroke: #3f7d4e; stroke-width: 1.4 }
.bloom { fill: #f7c948; stroke: #fff; stroke-width: 5 }
.flag-0 { fill: #ef6aa7 }
.flag-1 { fill: #fffaf0 }
.flag-2 { fill: #3fb5a8 }

.wall {
  container-type: inline-size;
  overflow: hidden;
  isolation: isolate;
  border-block: 6px double #b38b3e;
  background:
    radial-gradient(ellipse 36% 62% at 50% 16%, #ffd9a055, transparent),
    radial-gradient(ellipse at 50% 40%, transparent 45%, #14060cbb),
    radial-gradient(circle, #e6b96424 1.5px, transparent 2.5px) 0 0 / 36px 36px,
    repeating-linear-gradient(90deg, #0000001c 0 9px, transparent 9px 27px, #0000001c 27px 36px),
    #5a1c2b;
}

.rail { position: relative }

.sitter {
  padding: 0;
  outline: none;
  background: none;
  cursor: pointer;
  --glide: 0.5s cubic-bezier(0.3, 0.9, 0.35, 1);
  position: absolute;
  top: 0;
  left: 0;
  display: block;
  translate: -50% 0;
  transition: transform var(--glide), filter 0.3s;
}
.sitter.first { z-index: 1 }

.frame {
  position: absolute;
  bottom: 100%;
  left: 50%;
  translate: -50% 0;
  aspect-ratio: 4 / 5;
  background: linear-gradient(135deg, #f9e6a4, #b8862f 28%, #f1d37e 50%, #96681f 76%, #dcb35a);
  box-shadow: inset 0 0 0 1px #5c3d0e, inset 0 0 0 0.35cqw #f6dd9288, 0 0.8cqw 1.4cqw #000a;
  transition: scale var(--glide), rotate 0.3s;
  transform-origin: bottom;
}
.first .frame { box-shadow: inset 0 0 0 1px #5c3d0e, inset 0 0 0 0.5cqw #f6dd92aa, 0 0.5cqw 4cqw #ffd98a88 }

.sitter:hover .frame { rotate: -2.5deg }
.sitter:focus-visible .frame, .chosen .frame { outline: 3px solid var(--cream); outline-offset: 4px }

.cut-0 { border-radius: 50% }
.cut-1 { border-radius: 2% }
.cut-2 { border-radius: 50% 50% 2% 2% / 40% 40% 2% 2% }

.frame :global(svg.portrait) {
  position: absolute;
  inset: 6.5% 7%;
  width: 86%;
  height: 87%;
  border-radius: inherit;
  box-shadow: 0 0 0 1.5px #4a2f0b;
}

.crown {
  position: absolute;
  bottom: 96%;
  left: 50%;
  width: 29%;
  translate: -50% 0;
  fill: #f8d559;
  stroke: #5c3d0e;
  stroke-linejoin: round;
  animation: crowning 0.4s ease-out;
}
@keyframes crowning { from { opacity: 0; translate: -50% -70% } }

.blaming .sitter:not(.blocker, .chosen) { filter: grayscale(0.7) brightness(0.55) }

.ribbon {
  position: absolute;
  bottom: calc(100% + 0.6cqw);
  left: 50%;
  padding: 0.1em 1.1em;
  clip-path: polygon(0 0, 100% 0, 93% 50%, 100% 100%, 0 100%, 7% 50%);
  translate: -50% 0;
  rotate: -5deg;
  background: var(--cream);
  color: #8a1a2e;
  font-size: max(11px, 1.9cqw);
  font-style: italic;
  font-weight: 600;
  white-space: nowrap;
}

.rosette {
  position: absolute;
  bottom: calc(100% + 0.35em);
  left: 50%;
  padding: 0.1em 0.4em 0.1em 1em;
  border: 1px solid #f6dd92;
  translate: calc(-50% + 0.6em) 0;
  background: #1f4fae;
  color: #fff;
  font-size: max(10px, 1.8cqw);
  font-weight: 600;
  line-height: 1.15;
}
.rosette svg { position: absolute; top: -0.75em; left: -1.5em; width: 2.4em; height: 3.2em; fill: #1f4fae; stroke: #f6dd92 }
.pleats { stroke: #7fb0ff; stroke-width: 6; stroke-dasharray: 0 1; stroke-linecap: round }
.boss { fill: #f8d559; stroke: #5c3d0e }
.rosette + .ribbon { bottom: calc(100% + 2.3em) }

.plate {
  position: relative;
  display: grid;
  width: fit-content;
  max-width: 98%;
  margin: 0.7cqw auto 0;
  padding: 0.15em 0.4em;
  border-radius: 3px;
  background: #1a0a10b0;
  color: var(--cream);
  font-size: max(11px, 1.8cqw);
  line-height: 1.1;
  text-align: center;
}
.first .plate { background: linear-gradient(#f6dd92, #d2a548); color: #2b1a08 }

.name { display: -webkit-box; overflow: hidden; -webkit-box-orient: vertical; -webkit-line-clamp: 2; font-weight: 600; overflow-wrap: anywhere }
.standing { font-variant-numeric: lining-nums tabular-nums; font-weight: 400 }

@media (prefers-reduced-motion: reduce) {
  .sitter, .frame, .crown { transition: none; animation: none }
}

div {
  overflow: hidden;
  border-radius: 3px;
  background: linear-gradient(160deg, oklch(0.42 0.11 var(--hue)), oklch(0.72 0.13 calc(var(--hue) + 25)));
}

.scene, .emblem { position: absolute; inset: 0; width: 100%; height: 100%; max-width: none }
.scene circle { fill: #fff4 }
.scene path { fill: oklch(0.25 0.07 var(--hue) / 0.42) }

.emblem { display: grid; place-items: center; color: #fffe }
.emblem :global(svg) { width: auto; height: 44%; stroke-width: 1.5 }

.dome {
  position: relative;
  aspect-ratio: 1;
  border-radius: 50%;
  background: radial-gradient(circle at 50% 80%, #2b4a7c, #14254a 70%);
  cursor: crosshair;
  user-select: none;
}

canvas {
  display: block;
  width: 100%;
  border-radius: 50%;
  transition: opacity 0.3s;
}

.waiting canvas { opacity: 0.3 }

.progress {
  position: absolute;
  inset: 0;
  display: grid;
  place-content: center;
  justify-items: center;
  gap: 0.75rem;
}

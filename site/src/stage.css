.stage {
  grid-area: stage;
  position: relative;
  container-type: inline-size;
  overflow: hidden;
  border-radius: 18px;
  background: var(--deep);
  box-shadow: 0 10px 30px -12px rgb(11 58 99 / 0.6);
  user-select: none;
}

canvas { display: block; width: 100% }
#map { position: absolute; inset: 0 }

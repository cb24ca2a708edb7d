.stage { position: relative; grid-area: stage; min-height: 0; overflow: hidden }
canvas { position: absolute; inset: 0; width: 100%; height: 100% }

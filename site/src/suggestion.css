.suggestion { display: grid; gap: .4rem }
.suggestion > * { margin: 0 }

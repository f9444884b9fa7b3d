.portrait { width: 2.2em; height: 2.2em; flex: none; }
.outlined { stroke: light-dark(#3a2e26, #d8cfbd); stroke-width: 1; stroke-linejoin: round; }
.inner-ear { fill: #e7b5a3; }
.eye-patch { fill: #2a2320; }
.muzzle { fill: #4a403b; }
.nose { fill: #161210; }

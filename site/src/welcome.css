.welcome { display: grid; gap: 0.6rem; margin-top: 4vh; text-align: center }
.surfaces { --sketch-width: min(5.5rem, 15%); display: flex; justify-content: center; gap: 1% }
h1 { font-size: 2.6rem }

.welcome { display: grid; gap: 0.6rem; margin: 0; padding-block: 5vh 1.5rem; text-align: center }
.surfaces { --sketch-width: min(5.5rem, 15%); display: flex; justify-content: center; gap: 1%; margin-bottom: 0.75rem }
h1, p { margin: 0 }
h1 { font-size: 2.6rem }

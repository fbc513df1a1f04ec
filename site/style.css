@import "stet/look";

/* The build works out the page's colors from this one. */
@palette { color: #4a3fb5; gray: warm }

:root {
  --font-math: "STIX Two Text", Cambria, "Iowan Old Style", Georgia, serif;
  --font-heading: var(--font-math);
  --font-size: 15px;
  --radius: 0.7rem;
}

/* A name may be one word of 100 letters. It wraps, so that the words around it can still be read. */
body { overflow-wrap: anywhere }
.shell > header { overflow-wrap: normal }
.badge { max-width: 100%; white-space: normal }
.has-names, [role=option] { white-space: normal; overflow-wrap: anywhere }
td.has-names { min-width: 8rem }
[role=option] { padding-block: 0.25rem }

.account { color: inherit; text-decoration: none }
.account .wide-only { max-width: 12rem; overflow: hidden; text-overflow: ellipsis; white-space: nowrap }

.sign-in { width: 100%; max-width: 24rem; margin-inline: auto }
.signed-out { visibility: hidden }
.sign-in-again { width: 26rem; border: 0; background: none; box-shadow: none }
.sign-in-again[open] { display: grid; gap: 1rem }
.sign-in-again > .row { order: -1 }
.sign-in-again::backdrop { background: var(--background) }
fieldset[name=code] { display: contents }

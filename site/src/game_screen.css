/* This is as tall as the prompt to move, so the replay buttons stay put when one replaces the other. */
.in-place-of-prompt { display: grid; place-content: center; width: 100%; max-width: none; min-height: 2.6rem }
.forecast { max-width: none; margin: 0; text-align: center }

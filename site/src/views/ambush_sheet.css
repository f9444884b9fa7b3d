h3 { font-size: 1.1rem; margin-bottom: -.4rem; }

/* There's room for the longest story, so the button stays under the pointer. */
.story { min-height: 4lh; }

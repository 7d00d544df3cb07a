/* A flyer's name wraps, so that the menu fits a phone. */
.earlier { max-width: calc(100vw - 3.5rem); padding-block: 0.3rem; white-space: normal; overflow-wrap: anywhere }

/* Its height is fixed, so that opening a night moves no passage. A long report runs on into the padding. */
.room-to-report { height: 9em }

.report { scroll-margin: calc(var(--covered) + 0.5rem) 0 0.5rem }

/* Only the box has padding, so that all of the input's width is left for its digits. */
.input { gap: 4px; padding-inline: 8px }
.input > * { margin-inline: 0; padding-inline: 0 }

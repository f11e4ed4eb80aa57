/* The styles' names are too long to stand side by side. */
.segmented { display: grid; width: auto }

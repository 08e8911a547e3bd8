/* A block holds in any stray mark of direction, and takes the arrow along to the next line. */
.from, .onward { display: inline-block; }

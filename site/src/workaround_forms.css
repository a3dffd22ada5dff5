/* It belongs with the field above it. */
.joins { margin-block: -.5rem 0; overflow-wrap: anywhere }
.joins:empty { margin-block: -1rem 0 }

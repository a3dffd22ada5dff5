/* Each field has its own line, and an edit may change nothing but the spaces. */
.rewording { padding-block: .25rem; white-space: pre-wrap; overflow-wrap: anywhere }

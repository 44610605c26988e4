form { max-width: none; gap: .5rem }
.notes p { white-space: pre-wrap; overflow-wrap: anywhere }

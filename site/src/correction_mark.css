.mark { margin: .25rem 0 0; font-size: .875rem; overflow-wrap: anywhere }
.badge { margin-inline-end: .25rem }

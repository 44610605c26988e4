li > p { flex: 1; overflow-wrap: anywhere }
small { white-space: nowrap }

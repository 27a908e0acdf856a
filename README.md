# Friendly sizes and durations

Replaces the routine behind labels like `3 MB` and `2 hours`. The old C module is in legacy/.

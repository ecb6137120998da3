# shrink-trace
Cuts a long trace of allocations and frees down to a few that fragment a heap in the same way.

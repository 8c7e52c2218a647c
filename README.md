# Which Call Did That

A teaching command that shows a tiny file system's blocks before and after hidden calls.

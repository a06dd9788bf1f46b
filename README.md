# retiming

A Stet package that retimes a cyclic computation graph, as SPEC.md describes.

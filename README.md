# territories

A Stet package that spreads competing regions across a network of cells. SPEC.md describes it.

# impact-survey

Builds a collection of packages with an old and a new compiler, and ranks the true regressions by how many other packages they block. SPEC.md describes it.

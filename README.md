# Where Two Analyses Part

A server that collects the intermediate results of a study's reruns, and finds the first step where
each one meaningfully differs from the author's run. SPEC.md describes it.

# fairness

Audits a recorded schedule against an ideal weighted sharing of the same work.

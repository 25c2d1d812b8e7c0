# Calculator Answer Change Review

An HTTP service that sorts changed calculator test answers by how far they moved, so that reviewers
can approve whole groups without hiding a regression.

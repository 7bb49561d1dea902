# Dial Plan Review Desk

An HTTP service where administrators propose edits to a dial plan, and reviewers see which test
numbers would be routed differently before they approve. SPEC.md describes it.

# Banquet Headcount Lock

An HTTP service where banquet hosts revise guest counts and diets until staged cutoffs. SPEC.md
describes it.

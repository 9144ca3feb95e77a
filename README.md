# Demand Behind the Substitutes

An HTTP service on Postgres that untangles the stock movements caused by substitutions, so that each
grocery depot reorders what its customers wanted in the first place.

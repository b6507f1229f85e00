# Wine Sold Before Bottling

An HTTP service on Postgres for a merchant who sells wine while it's still in barrels.

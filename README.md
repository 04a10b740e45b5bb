# The Last Order of Spares

An HTTP service on Postgres that sizes the final purchase of a discontinued phone part.

# Island Hopping Trips

An HTTP service on Postgres that chains anonymous survey cards into whole Caribbean trips, to tell
the number of visitors from the number of arrivals.

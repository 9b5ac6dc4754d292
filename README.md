# Which Cage to Harvest

An HTTP service for a sea bass farm. It matches the spread of fish sizes in each cage to buyers' orders, so that few fish are landed unsold. It keeps its data in Postgres.

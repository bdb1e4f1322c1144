# Who Finished the Milk

An HTTP service for a shared student kitchen. It follows whose groceries were eaten, and squares things up through the next shopping list. It keeps its data in Postgres.

# graph_query

Writes Cypher queries from typed nodes and relationships.

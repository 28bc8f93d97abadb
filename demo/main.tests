import system { FakeLog, FakeStdout }

test "the demo prints its query, and explains a refusal" {
  var stdout = FakeStdout.new()
  code = with Console = edit stdout, Log = FakeLog.new() { main() }
  expect code == 0
  expect stdout.out.utf8_lossy() == """
    MATCH (actor:Person)-[:ACTED_IN]->(movie:Movie)-[:IN_GENRE]->(genre:Genre)
    WHERE genre.name IN $p1
    WITH actor, count(DISTINCT movie) AS films
    WHERE films >= $p2
    OPTIONAL MATCH (fan:Person)-[:FOLLOWS]->(actor)
    WHERE fan.born >= $p3
    WITH actor, films, count(DISTINCT fan) AS fans
    RETURN actor.name AS name, films, fans
    ORDER BY films DESC

    $p1 = ['Noir', 'Western']
    $p2 = 3
    $p3 = 2000
    column name: text
    column films: integer
    column fans: integer
    refused: carrying movie.title past group_by would change the groups: use it earlier, group by it or collect it

    """
}

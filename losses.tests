fn links_of(pairs: [(Int, Int)]) -> List<Link> {
  pairs.map(((source, reader)) => Link { source: JobId(source), reader: JobId(reader) })
}

test "a loss follows a chain of readers, whatever order the links come in" {
  var lost = Map<JobId, Loss>()
  lost[2] = :hung
  spread(edit lost, links_of([(4, 6), (3, 5), (1, 2), (2, 4), (1, 3), (5, 6)]))
  expect lost.into_list() == [(2, :hung), (4, :input_lost(2)), (6, :input_lost(4))]
}

test "each member is visited once" {
  var crew = Crew.new(3, number => number + 1)
  crew.each_in_parallel((edit member) => member *= 10)
  crew.each((edit member) => member += 1)
  expect crew.at(2) == 31 and crew.sum(member => member) == 63
}

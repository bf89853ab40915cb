// Queues the requests, and returns the positions of those that each pause serves.
fn pauses(sharings: [Sharing]) -> List<List<Int>> {
  stops = sharings.map(sharing => Stop { request: tasks.Notify.new(), sharing })
  var queue = StopQueue.new(), served = List<List<Int>>()
  for stop in stops { queue.add(stop) }
  while not queue.waiting.is_empty() {
    queue.admit()
    served.push(queue.admitted.filter_map(stop => stops.find(stop)))
    while queue.next_turn() is some(request) { queue.remove(request) }
  }

  served
}

test "compatible requests share a pause, and the others keep their order" {
  expect pauses([]).is_empty()
  expect pauses([:shared, :shared, :shared]) == [[0, 1, 2]]
  expect pauses([:alone, :alone]) == [[0], [1]]
  expect pauses([:shared, :alone, :shared, :alone]) == [[0, 2], [1], [3]]
  expect pauses([:alone, :shared, :alone, :shared]) == [[0], [1, 3], [2]]
}

test "every request is served once, in as few pauses as can be" (sharings: List<Sharing>) {
  served = pauses(sharings)
  expect served.flatten().sorted() == List.filled_by(sharings.size, i => i)
  expect served.size == sharings.count(sharing => sharing == :alone) + Int(sharings.has(:shared))
}

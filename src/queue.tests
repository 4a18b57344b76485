// Makes a sample from each word. Its letter is its batch, and a capital marks a rush job.
fn parse_samples(words: Str) -> List<Sample> {
  words.words().map(name => Sample {
    batch: name[0].lower_ascii() - 'a' + 1,
    customer: "",
    name,
    is_rush: name[0] < 'a',
  })
}

fn queue_of(words: Str) -> Queue {
  var queue = Queue.new()
  queue.add(parse_samples(words))
  queue
}

fn Queue.order(self) -> Text { @samples.map(sample => sample.name).join(" ") }

test "a rush job goes behind other rush jobs, and ahead of the rest" {
  var queue = queue_of("a1 a2 B1")
  queue.add(parse_samples("c1"))
  queue.add(parse_samples("D1 D2"))
  expect queue.order() == "B1 D1 D2 a1 a2 c1"
}

import ./helpers { order_of }

// Makes a sample from each word. Its letter is its batch, and a capital marks a rush job.
fn parse_samples(words: Str) -> List<Sample> {
  words.words().map(name => Sample {
    batch: name[0].lower_ascii() - 'a' + 1,
    customer: "",
    name,
    is_rush: name[0] < 'a',
  })
}

fn queue_of(words: Str) -> Queue {
  var queue = Queue.new()
  queue.add(parse_samples(words))
  queue
}

test "a rush job goes behind other rush jobs, and ahead of the rest" {
  var queue = queue_of("a1 a2 B1")
  queue.add(parse_samples("c1"))
  queue.add(parse_samples("D1 D2"))
  expect order_of(queue) == "B1 D1 D2 a1 a2 c1"
}

test "a sample can be moved into another batch, but not past the rush jobs or the ends" {
  var queue = queue_of("C1 a1 a2 b1")
  queue.move_sample(3, :earlier)
  expect order_of(queue) == "C1 a1 b1 a2"
  expect queue.move_sample(1, :earlier) fails :rush_goes_first
  expect queue.move_sample(0, :later) fails :rush_goes_first
  expect queue.move_sample(0, :earlier) fails :at_end
  expect queue.move_sample(3, :later) fails :at_end
  expect order_of(queue) == "C1 a1 b1 a2"
}

test "a batch moves as a whole, past the whole of its neighbor" {
  var queue = queue_of("D1 a1 a2 b1 b2 b3 c1")
  queue.move_group(1, :later)
  expect order_of(queue) == "D1 b1 b2 b3 a1 a2 c1"
  queue.move_group(6, :earlier)
  expect order_of(queue) == "D1 b1 b2 b3 c1 a1 a2"
  expect queue.move_group(2, :earlier) fails :rush_goes_first
  expect queue.move_group(5, :later) fails :at_end
}

type BatchSize = Int where 1 <= it <= 30

test "a batch of any size changes places with the next, from any of its samples" (
  sizes: [BatchSize; 4],
  choice: u8,
) {
  batches = List.filled_by(4, batch => {
    List.filled_by(sizes[batch], at => "{Char("abcd"[batch])}{at}").join(" ")
  })

  (moved, direction, first): (Size, Direction, Size) =
    each((0, :later, 0), (1, :earlier, 0), (1, :later, 1), (3, :earlier, 2))
  var queue = queue_of(batches.join(" ")), expected = copy batches
  queue.move_group(sizes[..moved].sum(size => size) + choice % sizes[moved], direction)
  expected.swap(first, first + 1)
  expect order_of(queue) == expected.join(" ")
}

test "rushing or removing a batch reaches all of it, even if it has been split" {
  var queue = queue_of("C1 a1 b1 a2 b2")
  queue.set_rush(2, true)
  expect order_of(queue) == "C1 b1 b2 a1 a2"
  queue.set_rush(3, false)
  expect order_of(queue) == "b1 b2 C1 a1 a2"

  queue = queue_of("a1 b1 a2 b2")
  queue.remove_batch(1)
  expect order_of(queue) == "b1 b2"
}

test "marking or removing a sample leaves the others as they were" {
  var queue = queue_of("C1 a1 b1 a2")
  queue.set_level(1, :rich)
  expect queue.samples.map(sample => sample.notes()) == ["rush", "rich", "", ""]
  queue.remove_sample(0)
  expect order_of(queue) == "a1 b1 a2"
  expect queue.samples.map(sample => sample.notes()) == ["rich", "", ""]
}

import ./report { Observation }

fn entry(minute: Int, is_correction: Bool = false) -> Entry {
  time = Moment.epoch() + 1m * minute + 1us
  Entry { observation: Observation { time, station: "A" }, is_correction, fingerprint: 7 }
}

fn line(number: Int) -> Waiting {
  Waiting {
    line: Frozen.of("{number}\n"),
    kind: if number % 2 == 0 { :original } else { :correction },
  }
}

// Applies the batch as a restart would read it.
fn Image.read_back(edit self, batch: Batch) {
  expect bytes.try_decode<Batch>(bytes.encode(batch)) is some(decoded) and @apply(decoded)
}

fn Image.restart(edit self, capacity: Capacity) { @read_back(@start_batch(capacity)) }

fn Image.entries(self) -> List<Entry> {
  var entries = List<Entry>()
  @ring.each_entry(entry => entries.push(entry))
  entries
}

fn running_image(entries: Size, lines: Size) -> Image {
  var image = Image.new(1)
  image.restart(5000)
  image.read_back(Batch {
    remembered: List.filled_by(entries, i => entry(i, is_correction: i % 3 == 0)),
    queued: List.filled_by(lines, line),
  })

  image
}

test "a restart drops the lines that were cleared, unless that was taken back" {
  var image = running_image(0, 5)
  image.read_back(Batch { cleared: 3 })
  was_taken_back = each(false, true)
  if was_taken_back { image.read_back(Batch { sent: 1, cleared: 0 }) }
  for _ in 0..2 {
    image.restart(9)
    expect image.lines.into_list()
      == List.filled_by(5, line).last_items(if was_taken_back { 4 } else { 2 })
  }
}

test "what a smaller capacity evicted doesn't come back with a larger one" {
  var image = running_image(3, 3)
  image.restart(1)
  image.restart(9)
  expect image.entries() == [entry(2)] and image.lines.size == 3
}

test "a batch that no run could have saved is refused" {
  var image = running_image(1, 2), unstarted = Image.new(9)
  expect not unstarted.apply(Batch {})
  expect not image.apply(
    each(
      Batch { remembered: [entry(0, is_correction: true)] },
      Batch { remembered: [entry(0)] },
      Batch { sent: 1 },
      Batch { cleared: 3 },
    )
  )
}

test "a checkpoint gives the same image again" {
  (entries, lines) = each((0, 0), (999, 99), (1000, 100), (2001, 201))
  var image = running_image(entries, lines), restored = Image.new(1)
  image.read_back(each(Batch { cleared: min(lines, 100) }, Batch { has_stopped: true }))
  image.each_batch(batch => restored.read_back(batch))
  expect restored.key == image.key
  expect restored.entries() == image.entries() and restored.ring.capacity == 5000
  expect restored.lines == image.lines
  expect (restored.cleared, restored.is_running) == (image.cleared, image.is_running)
}

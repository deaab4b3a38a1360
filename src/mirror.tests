import ./backlog { Waiting }

fn batch_of(line: Str) -> Batch {
  Batch { queued: [Waiting { line: Frozen.of(copy line), kind: :original }] }
}

fn lines_of(image: Image) -> List<Text> { image.lines.map(each => copy each.line.value) }

test "batches that are saved during a checkpoint are left out of it, and are in the next" {
  var image = Image.new(1)
  image.apply_own(image.start_batch(1))
  var lender = Lender.new(image)
  lender.follow(batch_of("before"))
  lent = lender.lend()
  for line in ["during", "still during"] { lender.follow(batch_of(line)) }
  expect lines_of(lent) == ["before"]

  lender.end_loan(lent)
  lender.follow(batch_of("after"))
  expect lines_of(lender.lend()) == ["before", "during", "still during", "after"]
}

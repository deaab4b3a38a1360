import ./image { Image }

type Count = Int where 1 <= it <= 150
type Step = queue(Count) | send(Count) | begin_write | disconnect | begin_save | end_save

// A ledger between a pipeline and a disk. Its lines are numbered from 0.
type Rig {
  ledger: Ledger = Ledger.new(0),
  disk: Image,
  on_its_way: Batch? = none,
  queued: Int = 0,
  sent: Int = 0,
  is_writing: Bool = false,  // The pipeline may have the next line already.
}

fn Rig.new() -> Rig {
  var disk = Image.new(1)
  expect disk.apply(disk.start_batch(1))
  Rig { disk }
}

fn Rig.run(edit self, step: Step) {
  match step {
    :queue(count) => for _ in 0..count {
      @ledger.note_line(Waiting { line: Frozen.of("{@queued}"), kind: :original })
      @queued += 1
    }
    :send(count) => for _ in 0..min(count, @queued - @sent) {
      @run(:begin_write)
      if not replace(edit @is_writing, false) { break }
      @ledger.note_sent()
      @sent += 1
    }
    :begin_write => if @sent < @queued and not @is_writing { @is_writing = @ledger.ask_to_send() }
    :disconnect => {
      @is_writing = false
      @ledger.suspend_delivery()
    }
    :begin_save => if @on_its_way is none and @ledger.has_changes() {
      @on_its_way = @ledger.take_batch()
    }
    :end_save => if @on_its_way.take() is some(batch) {
      expect @disk.apply(batch)
      @ledger.confirm()
    }
  }
}

fn Rig.save_all(edit self) {
  for step in [Step.end_save, :begin_save, :end_save] { @run(step) }
}

// The numbers of the lines that a restart would send.
fn Rig.restored(self, has_batch_arrived: Bool) -> List<Int> {
  var disk = copy @disk
  if has_batch_arrived and @on_its_way is some(batch) { expect disk.apply(batch) }
  expect disk.apply(disk.start_batch(1))
  disk.lines.map(each => each.line.value.to_int() else panic("it's a number"))
}

test "a crash at any step repeats no line, and loses at most the next 100" (steps: List<Step>) {
  var rig = Rig.new()
  for step in steps {
    rig.run(step)
    for has_batch_arrived in [false, true] {
      restored = rig.restored(has_batch_arrived)
      saved = rig.sent + rig.ledger.saved + if has_batch_arrived { rig.ledger.saving } else { 0 }
      first = saved - restored.size
      expect rig.sent <= first <= rig.sent + 100
      expect not (rig.is_writing and restored.has(rig.sent))
      expect restored == List.filled_by(restored.size, i => first + i)
    }
  }

  // Once the connection has ended, none is lost.
  rig.run(:disconnect)
  rig.save_all()
  expect rig.restored(false) == List.filled_by(rig.queued - rig.sent, i => rig.sent + i)
  expect rig.ledger.unwritten() == rig.queued - rig.sent and not rig.ledger.has_changes()
}

test "each wait for the disk lets 100 saved lines be sent" {
  var rig = Rig.new()
  for step in [Step.queue(150), :queue(100), :begin_save, :end_save] { rig.run(step) }
  for expected in [0, 100, 200, 250] {
    rig.run(:send(150))
    expect rig.sent == expected and rig.ledger.is_urgent() == (expected < 250)
    rig.save_all()
  }
}

test "a ledger that's off holds nothing, and lets every line be sent" {
  var rig = Rig { ..Rig.new(), ledger: Ledger.off() }
  for step in [Step.queue(150), :send(150)] { rig.run(step) }
  expect rig.sent == 150 and not rig.ledger.has_changes()
}

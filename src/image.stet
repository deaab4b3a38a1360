// What the state folder holds. It's saved as a series of batches, and applying those in order gives
// the image that a restart begins from. A crash keeps or loses each batch whole, so the ring and
// the backlog always agree on which reports were taken.
import bytes { Bytes }
import ./backlog { Waiting }
import ./fingerprint { SecretKey }
import ./ring { Capacity, Entry, Ring }

// A checkpoint is cut into batches of these sizes, so that datagrams are handled in between.
const entries_per_batch = 1000
const lines_per_batch = 100

pub data Start { key: [u8; 16], capacity: Capacity }

// Its fields take effect in this order.
pub data Batch {
  start: Start? = none,          // A run began.
  remembered: List<Entry> = [],  // added to the ring
  queued: List<Waiting> = [],    // added to the backlog
  sent: Size = 0,                // how many lines left its front since the batch before
  cleared: Size = 0,             // how many of the next may be sent before another batch is saved
  has_stopped: Bool = false,     // The run ended cleanly.
}

pub Batch is Bytes

pub data Image {
  key: [u8; 16],
  ring: Ring,
  lines: Deque<Waiting> = Deque(),  // The first is the one that's being sent.
  cleared: Size = 0,                // how many of the first may have been sent already
  is_running: Bool = false,
}

pub fn Image.new(capacity: Capacity) -> Image {
  Image { key: SecretKey.random().to_saved(), ring: Ring.new(capacity) }
}

// The batch that begins a run.
pub fn Image.start_batch(self, capacity: Capacity) -> Batch {
  Batch { start: Start { key: @key, capacity } }
}

// Returns false if no run could have saved this batch next. The image is then of no use.
pub fn Image.apply(edit self, batch: Batch) -> Bool {
  // Lines only leave from the front: those that were sent, and at a start those that may have been.
  spec gone = if batch.start is none { batch.sent } else { (old @cleared) }
  claim if result and (old @cleared <= old @lines.size) {
    @lines.into_list() == ((old @lines).into_list() + batch.queued)[gone..]
      and @cleared == batch.cleared
  }

  if batch.start is some(start) {
    @key = start.key
    @ring.resize(start.capacity)
    @is_running = true

    // Nothing says whether these were sent, and losing a line is better than sending it twice.
    @drop_cleared(@cleared)
  }

  if not @is_running or batch.sent > @cleared { return false }
  for entry in batch.remembered {
    if @ring.judge(entry) is not :fresh { return false }
    @ring.remember(entry)
  }

  spec earlier = @lines.into_list()
  for i, line in batch.queued {
    invariant @lines.into_list() == earlier + batch.queued[..i]

    @lines.push_back(line)
  }

  @drop_cleared(batch.sent)
  @cleared = batch.cleared
  @is_running = not batch.has_stopped
  @cleared <= @lines.size
}

// For a batch that this run made, and not one that was read from the disk.
pub fn Image.apply_own(edit self, batch: Batch) {
  if not @apply(batch) { panic("this run's own batches are in order") }
}

fn Image.drop_cleared(edit self, count: Size) {
  claim @lines.into_list() == (old @lines).into_list()[min(count, old @lines.size)..]
  claim @cleared == old @cleared - count and @is_running == old @is_running

  @cleared = Size.of(@cleared - count) else panic("only cleared lines are dropped")
  for dropped in 0..count {
    invariant @lines.into_list() == (old @lines).into_list()[min(dropped, old @lines.size)..]

    @lines.pop_front()
  }
}

// Passes on the batches of a checkpoint, which make a new image equal to this one.
pub fn Image.each_batch<E>(self, put: fn(Batch) fails E) {
  var batch = @start_batch(@ring.capacity)
  @ring.each_entry(entry => {
    batch.remembered.push(entry)
    if batch.remembered.size == entries_per_batch { put(replace(edit batch, Batch {})) }
  })

  for line in @lines {
    batch.queued.push(line)
    if batch.queued.size == lines_per_batch { put(replace(edit batch, Batch {})) }
  }

  put(Batch { ..batch, cleared: @cleared, has_stopped: not @is_running })
}

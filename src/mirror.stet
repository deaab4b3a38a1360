// The image of what the state folder's log holds. A checkpoint borrows it, so that it sees one
// state throughout, while the collector goes on.
import ./image { Batch, Image }

pub shared port Mirror = Lender { follow, lend, end_loan }

// While the image is lent, `missed` gathers the batches that are saved.
pub type Lender { image: Image?, missed: List<Batch> = [] }

pub fn Lender.new(take image: Image) -> Lender { Lender { image } }

pub fn Lender.follow(edit self, take batch: Batch) {
  if edit @image is some(image) { image.apply_own(batch) } else { @missed.push(batch) }
}

pub fn Lender.lend(edit self) -> Image { @image.take() else panic("checkpoints don't overlap") }

pub fn Lender.end_loan(edit self, take image: Image) {
  for batch in replace(edit @missed, []) { image.apply_own(batch) }
  @image = image
}

// A made-up cover for a campaign's book. The same title always gets the same color.
import ../../src/campaigns { CampaignDetails }

pub view Cover(book: CampaignDetails) {
  live hue = book.title.bytes.sum(byte => Int(byte) * 37) % 360

  <div class="cover" aria-hidden="true" style.background-color="oklch(0.42 0.08 {@hue})">
    <span class="title">{book.title}</span>
    <span class="author">{book.author}</span>
  </div>
}

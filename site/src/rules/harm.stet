// What a remedy mustn't cost, judged by the reviews from before and after it.
import ./review { Review }
import ./spans

pub fn keeps_contact_and_imaging(before: Review, after: Review) -> Bool {
  claim if result { loses_no_second(before, after) }

  spans.includes(after.imaging, before.imaging) and spans.includes(after.contacts, before.contacts)
}

// No second loses imaging or contact. Claims go by this, so it stays apart from the check above.
pub spec fn loses_no_second(before: Review, after: Review) -> Bool {
  every second: Int {
    (spans.covers(after.imaging, second) or not spans.covers(before.imaging, second))
      and (spans.covers(after.contacts, second) or not spans.covers(before.contacts, second))
  }
}

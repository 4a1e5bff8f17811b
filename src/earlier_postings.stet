// Earlier releases took items off the queue without recording anything, and those count as posted.
import server/rules
import ./state { database }

const items_per_change = 2000

// Marks them as posted. If this is cut short, the next start does the rest, and after that there's
// nothing to find.
pub fn mark_all() {
  ids = database.state().unmarked_postings()
  for batch in ids.chunks(items_per_change) {
    database.change(rules.no_caller(), (state, _) => state.mark_earlier_postings(batch))
  }
}

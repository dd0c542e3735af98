const most_waits_drawn = 12

// The waits that a chart has room for, which are the latest. The oldest is first in both lists.
pub fn waits_drawn<Wait: Copy + Owned>(waits: [Wait]) -> List<Wait> {
  waits[max(0, waits.size - most_waits_drawn)..]
}

// For a save that's refused because the closet has moved on, so that there's nothing to try again.
import calls { CallError }
import widgets/toasts

// Any other failure, such as a lost connection, is passed on.
pub fn warn_of(refusal: CallError) {
  if refusal.kind is not :invalid { fail refusal }
  toasts.show(refusal.message, kind: :warning, duration: 15s)
}

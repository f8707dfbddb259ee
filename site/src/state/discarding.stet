// Every step that discards something of the student's goes through here, so that it has an Undo.
import widgets/toasts

// `swap` saves a value, and returns the one that it replaced.
pub fn replace_with_undo<T: Equal + Copy + Owned>(notice: Str, fresh: T, swap: fn(T) -> T) {
  await offer_undo(notice, swap(fresh), fresh, swap)
}

// `fresh` has just taken the place of `before`. Undo can itself write over something that was made
// meanwhile, perhaps in another tab, and then that has an Undo in its turn.
pub fn offer_undo<T: Equal + Copy + Owned>(notice: Str, before: T, fresh: T, swap: fn(T) -> T) {
  var replaced = copy before, message: Text = notice
  while replaced != fresh {
    if not await toasts.show_with_button(message, "Undo") { return }
    replaced = swap(replaced)
    message = "That replaced what you had done since."
  }
}

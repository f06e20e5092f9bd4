// Which titles a topic may be given. This can't be part of the type Title, since a board may have
// saved one that doesn't show, and has to be able to read it and rename it.
import calls
import ../share/letters { is_unseen }

// Refuses it in the same words as the type does a blank one.
pub fn check_visible(title: Str) {
  claim succeeds == is_visible(title)

  if not is_visible(title) {
    fail calls.invalid("Enter a title of up to 120 characters.", field: "title")
  }
}

pub fn is_visible(title: Str) -> Bool {
  for letter in title.chars {
    if not is_unseen(letter) { return true }
  }

  false
}

// A page that has already heard of a colleague's change stops the press itself, in Stet's words.
import calls { CallError }

// Gives that refusal the words that the server would have, and leaves any other as it is.
pub fn if_changed_elsewhere(refusal: CallError, message: Str) -> CallError {
  if refusal.code == "changed_elsewhere" { calls.invalid(message) } else { refusal }
}

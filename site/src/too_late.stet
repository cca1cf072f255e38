// The notice that an owner gets if some tests were started before their no arrived.
import widgets/toasts

pub fn tell_if_too_late(started: [Text]) {
  if not started.is_empty() {
    toasts.show("It was too late for {started.join(", ")}, which had been started.", kind: :error)
  }
}

// A warning stays twice as long as a plain toast, since it has a reason to be read.
import widgets/toasts

// With a duration of 0s, it stays until it's dismissed.
pub fn warn(text: Str, duration: Duration = 10s) {
  toasts.show(text, kind: :warning, duration: duration)
}

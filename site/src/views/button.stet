// A button that can't always be used. A browser would take the focus from one that's `disabled`, so
// this one only says so. Tab still skips it.
pub view Button(is_available: Bool, on.press, children: view(), ...button) {
  <button
    aria-disabled={not is_available}
    tabindex={if not is_available { "-1" }}
    on.click={if is_available { on.press() }}
    ...
  >
    children()
  </button>
}

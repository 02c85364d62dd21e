// Controls that stay at the foot of the window while their passage is being read, and then fade.

// Its caller's style sheet sets --bar-height and --bar-text-size, and lays out the controls.
pub view PinnedBar(children: view(), ...div) {
  <div class="pinned-bar" role="group" ...>children()</div>
}

// A button that was really disabled would lose the focus.
pub view BarButton(label: Str, is_available: Bool, on.press) {
  <button aria-disabled={not is_available} on.click={if is_available { on.press() }}>
    {label}
  </button>
}

// The Feed button, which never takes the focus back from a toast.
import browser
import icons { Icon }

// A toast hands the focus back as it closes, and a second press of its key would then feed. So
// `on.return_from_toast` has to move the focus somewhere harmless.
pub view FeedButton(is_busy: Bool, on.feed, on.return_from_toast) {
  var has_left_for_toast = false

  <button
    class="primary end"
    aria-busy={is_busy}
    on.click={on.feed()}
    on.blur={@has_left_for_toast = other_end(event.handle)?.closest(".toasts") is not none}
    on.focus={if @has_left_for_toast and other_end(event.handle) is none { on.return_from_toast() }}
  >
    <Icon name={icons.leaf}/>"Feed"
  </button>
}

// Where the focus came from, or where it's going.
fn other_end(event: EventHandle) -> Element? {
  browser.event_of(event)?.as<FocusEvent>()?.related_target?.as<Element>()
}

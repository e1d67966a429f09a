// The mark on a title that may be another page's, and the button that clears it.
import ../session

pub view GuessedBadge() {
  <span class="badge warning guessed">"Title guessed"</span>
}

// The second click of a double click would confirm a title that moves into this one's place.
pub view ConfirmTitle(id: Int, title: Str) {
  <button
    class="small"
    aria-label="Confirm the title {title}"
    on.click={if event.click_count < 2 { session.confirm_title(id) }}
  >
    "Confirm"
  </button>
}

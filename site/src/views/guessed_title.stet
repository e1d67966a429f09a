// The mark on a title that may be another page's, and the button that clears it.
import ../session
import ./single_click { SingleClickButton }

pub view GuessedBadge() {
  <span class="badge warning guessed">"Title guessed"</span>
}

pub view ConfirmTitle(id: Int, title: Str) {
  <SingleClickButton
    class="small"
    aria-label="Confirm the title {title}"
    on.press={session.confirm_title(id)}
  >
    "Confirm"
  </SingleClickButton>
}

// A button that goes away when it's pressed, so that another may move into its place. The second
// click of a double click would then remove, drop or approve something that nobody had looked at.
pub view SingleClickButton(children: view(), on.press, ...button) {
  <button ... on.click={if event.click_count < 2 { on.press() }}>
    children()
  </button>
}

import icons { Icon }
import site
import widgets/tooltips
import ./session
import ./views/pair_screen { PairScreen }
import ./views/tally { Tally }

const config = site.Config { base: "./" }

view Page() {
  <div class="app">
    <Masthead/>
    <main class="stack">
      <Tally/>
      <PairScreen/>
    </main>
    <tooltips.Tooltips/>
  </div>
}

view Masthead() {
  <header class="masthead">
    <h1><Icon name={icons.merge}/>"Fact Box Merge"</h1>
    if session.current.obstacle() is none {
      <p class="merging">
        <code class="retiring-name">"\{\{{session.retiring.name()}}}"</code>
        " into "
        <code class="kept-name">"\{\{{session.kept.name()}}}"</code>
      </p>
    }
    <div class="row end">
      <button
        class="ghost icon"
        aria-label="Undo"
        data-tip="Undo"
        disabled={not session.can_undo}
        on.click={session.step_back()}
      >
        <Icon name={icons.undo_2}/>
      </button>
      <button
        class="ghost icon"
        aria-label="Redo"
        data-tip="Redo"
        disabled={not session.can_redo}
        on.click={session.step_forward()}
      >
        <Icon name={icons.redo_2}/>
      </button>
    </div>
  </header>
}

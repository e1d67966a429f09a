import icons { Icon }
import site
import widgets/dialog
import widgets/shortcuts
import widgets/tabs
import widgets/toasts
import widgets/tooltips
import ./example/example
import ./rules/merge { Merge }
import ./session
import ./views/collect_screen { CollectScreen }
import ./views/pair_screen { PairScreen }
import ./views/paste_screen { PasteScreen }
import ./views/repair_screen { RepairScreen }
import ./views/tally { Tally }

const config = site.Config { base: "./" }

table Step | label: Str {
  paste    | "Paste"
  pair     | "Pair"
  repair   | "Repair"
  collect  | "Collect"
}

var step: Step = if session.converted.is_empty() { :paste } else { :pair }

action start_over(fresh: Merge) {
  skip if running

  has_work = session.current != example.lakes() and session.current != Merge {}
  if has_work {
    detail = "Its templates, articles and decisions will go."
    if not await dialog.confirm(
      "Discard this merge?",
      detail: detail,
      accept: "Discard",
      is_destructive: true,
    ) {
      return
    }
  }

  session.start_over(fresh)
  @step = if fresh.is_example { :pair } else { :paste }
}

type Shortcut = undo | redo

view Page() {
  var listener = shortcuts.Listener()

  live commands = [
    shortcuts.Command { id: Shortcut.undo, label: "Undo", keys: "mod+z" },
    shortcuts.Command { id: Shortcut.redo, label: "Redo", keys: "mod+shift+z" },
  ]

  fn press(key: KeyEvent) {
    shortcut = @listener.press(key, @commands) else return
    match shortcut {
      :undo => session.step_back()
      :redo => session.step_forward()
    }
  }

  <div class="app" on.keydown={press(event)}>
    <Masthead/>
    <main class="stack">
      if session.is_save_unreadable {
        <p class="alert warning" role="alert">
          "The saved merge couldn't be read, so this is the example. The next change will replace what was saved."
        </p>
      }
      <tabs.Tabs
        id="steps"
        class="steps"
        aria-label="Steps"
        items={Step.all}
        selected={@step}
        on.select={@step = value}
      >
        view label(item) { {item.label} }
      </tabs.Tabs>
      <tabs.Panel id="steps" class="stack"><Screen/></tabs.Panel>
    </main>
    <dialog.ConfirmDialog/>
    <toasts.ToastList/>
    <tooltips.Tooltips/>
  </div>
}

// What has to be pasted before this step has anything to show.
live obstacle: Str? = match @step {
  :paste => none
  :pair => session.current.obstacle()
  :repair | :collect => session.current.obstacle() else lack_of_articles()
}

fn lack_of_articles() -> Str? {
  if not session.converted.is_empty() { return none }
  "None of the sample articles uses the retiring template."
}

view Screen() {
  if @obstacle is some(reason) {
    <NotYet reason={reason}/>
  } else {
    if @step != :paste { <Tally/> }
    match @step {
      :paste => <PasteScreen on.done={@step = :pair}/>
      :pair => <PairScreen on.done={@step = :repair}/>
      :repair => <RepairScreen/>
      :collect => <CollectScreen/>
    }
  }
}

view NotYet(reason: Str) {
  <div class="card empty">
    <p>{reason}</p>
    <button class="primary" on.click={@step = :paste}>"Go to Paste"</button>
  </div>
}

view Masthead() {
  <header class="masthead">
    <h1><Icon name={icons.merge}/>"Fact Box Merge"</h1>
    if session.current.obstacle() is none {
      <p class="merging">
        if session.current.is_example {
          "An example: moving articles from "
        } else {
          "Moving articles from "
        }
        <code class="retiring-name">"\{\{{session.retiring.name()}}}"</code>
        " to "
        <code class="kept-name">"\{\{{session.kept.name()}}}"</code>
      </p>
    }
    <div class="row end">
      if session.current.is_example {
        <button class="small" on.click={start_over(Merge {})}>"Start your own merge"</button>
      } else {
        <button class="ghost small" on.click={start_over(example.lakes())}>
          "Open the example"
        </button>
        <button class="ghost small" on.click={start_over(Merge {})}>"Start over"</button>
      }
      <button
        class="ghost icon"
        aria-label="Undo"
        data-tip="Undo"
        disabled={not session.can_undo}
        on.click={session.step_back()}
      >
        <Icon name={icons.undo_2}/>
      </button>
      <button
        class="ghost icon"
        aria-label="Redo"
        data-tip="Redo"
        disabled={not session.can_redo}
        on.click={session.step_forward()}
      >
        <Icon name={icons.redo_2}/>
      </button>
    </div>
  </header>
}

// The frame round every screen.
import icons { Icon }
import router
import widgets/toasts
import widgets/tooltips
import ./desk
import ./forms/entry_dialog { EntryDialog }

pub view Shell(children: view()) {
  <div class="shell">
    <header>
      <a class="brand" href="/"><Icon name={icons.stamp}/>"Drawdown"</a>
      <nav>
        <a href="/" aria-current={current("")}><Icon name={icons.gauge}/>"Overview"</a>
        <a href="/log" aria-current={current("log")}><Icon name={icons.scroll_text}/>"Log"</a>
        <a href="/recipes" aria-current={current("recipes")}><Icon name={icons.boxes}/>"Recipes"</a>
      </nav>
      <div class="row history">
        <button
          class="ghost icon"
          aria-label="Undo"
          data-tip="Undo"
          disabled={not desk.can_undo}
          on.click={desk.go_back()}
        >
          <Icon name={icons.undo_2}/>
        </button>
        <button
          class="ghost icon"
          aria-label="Redo"
          data-tip="Redo"
          disabled={not desk.can_redo}
          on.click={desk.go_forward()}
        >
          <Icon name={icons.redo_2}/>
        </button>
      </div>
    </header>
    <main class="flow">children()</main>
  </div>
  <EntryDialog/>
  <toasts.ToastList/>
  <tooltips.Tooltips/>
}

fn current(screen: Str) -> Literal? {
  if (router.segments().first() else "") == screen { "page" } else { none }
}

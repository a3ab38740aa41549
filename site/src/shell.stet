// The frame round every screen.
import icons { Icon }
import router
import widgets/tooltips

pub view Shell(children: view()) {
  <div class="shell">
    <header>
      <a class="brand" href="/"><Icon name={icons.stamp}/>"Drawdown"</a>
      <nav>
        <a href="/" aria-current={current("")}><Icon name={icons.gauge}/>"Overview"</a>
      </nav>
    </header>
    <main class="flow">children()</main>
  </div>
  <tooltips.Tooltips/>
}

fn current(screen: Str) -> Literal? {
  if (router.segments().first() else "") == screen { "page" } else { none }
}

// The page is made of these screens.
import calls { CallError }
import ./catalog/catalog
import ./log/log
import ./lot/lot_screen
import ./overview/overview
import ./permit/terms
import ./returns/filed_screen
import ./returns/returns_screen
import ./shell { Shell }

view NotFound(error: CallError) at else in Shell {
  <title>"Not found · Drawdown"</title>
  <div class="empty"><h1>{error.message}</h1><a href="/">"Go to the overview"</a></div>
}

// A filed return's own screen.
import browser
import icons { Icon }
import router
import widgets/dialog
import ../desk
import ../desk/changes
import ../shell { Shell }
import ../words
import ../rules/return_csv { return_csv }
import ../rules/returns { Return }
import ./filed_list { SettledBadge }
import ./report_tables { ReportTables }

// Returns are numbered from 1, in the order in which they were filed.
view FiledScreen(number: Int) at "/returns/{number}" in Shell {
  if 1 <= number <= desk.book.returns.size {
    filed = desk.book.returns[number - 1]
    <title>"{filed.reference} · Drawdown"</title>
    <Heading filed={filed} is_latest={number == desk.book.returns.size}/>
    <ReportTables report={filed.report}/>
  } else {
    <title>"Not found · Drawdown"</title>
    <div class="empty">
      <h1>"This return isn't in the book."</h1><a href="/returns">"Go to the returns"</a>
    </div>
  }
}

view Heading(filed: Return, is_latest: Bool) {
  <header>
    <hgroup>
      <h1>"Return {filed.reference} " <SettledBadge is_settled={filed.is_settled}/></h1>
      <p>{words.caption(filed.report)}</p>
    </hgroup>
    <div class="row screen-only">
      <button on.click={Window.print()}><Icon name={icons.printer}/>"Print"</button>
      <button on.click={download(filed)}><Icon name={icons.download}/>"Download"</button>
      <button class.primary={not filed.is_settled} on.click={settle(filed, not filed.is_settled)}>
        if filed.is_settled { "Mark as unsettled" } else { "Mark as settled" }
      </button>
      if is_latest and not filed.is_settled {
        <button on.click={withdraw(filed)}><Icon name={icons.file_x}/>"Withdraw"</button>
      }
    </div>
  </header>
}

fn download(filed: Return) {
  Files.download(File([return_csv(filed)], "return-{filed.report.last_day}.csv"))
}

fn settle(filed: Return, is_settled: Bool) {
  done = "Marked {filed.reference} as {if is_settled { "settled" } else { "unsettled" }}."
  changes.submit_or_explain(done, book => book.settle_return(filed, is_settled))
}

action withdraw(filed: Return) {
  skip if running

  if await dialog.confirm(
    "Withdraw {filed.reference}?",
    detail: "What it reported goes back into the next draft. Only withdraw a return that customs no longer holds you to.",
    accept: "Withdraw the return",
    is_destructive: true,
  ) {
    changes.submit_or_explain("Withdrew {filed.reference}.", book => book.withdraw_return(filed))
    router.push("/returns")
  }
}

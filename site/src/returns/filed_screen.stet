// A filed return's own screen.
import ../desk
import ../shell { Shell }
import ../words
import ../rules/returns { Return }
import ./filed_list { SettledBadge }
import ./report_tables { ReportTables }

// Returns are numbered from 1, in the order in which they were filed.
view FiledScreen(number: Int) at "/returns/{number}" in Shell {
  if 1 <= number <= desk.book.returns.size {
    filed = desk.book.returns[number - 1]
    <title>"{filed.reference} · Drawdown"</title>
    <Heading filed={filed}/>
    <ReportTables report={filed.report}/>
  } else {
    <title>"Not found · Drawdown"</title>
    <div class="empty">
      <h1>"This return isn't in the book."</h1><a href="/returns">"Go to the returns"</a>
    </div>
  }
}

view Heading(filed: Return) {
  <header>
    <hgroup>
      <h1>"Return {filed.reference} " <SettledBadge is_settled={filed.is_settled}/></h1>
      <p>{words.caption(filed.report)}</p>
    </hgroup>
  </header>
}

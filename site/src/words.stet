// How the book's figures are written on the page.
import locale
import ./desk
import ./rules/entries { Contents }
import ./rules/forecast { Remedy }
import ./rules/permit { Currency }
import ./rules/returns { Report, day_after }
import ./rules/units { Amount, DutyRate, MaterialId, Money }

pub fn number(amount: Amount) -> Text { locale.number(amount, max_decimals: 4) }

pub fn quantity(amount: Amount, material: MaterialId) -> Text {
  "{number(amount)} {desk.book.materials[material].unit}"
}

// A projected amount, whose last decimals would only be noise.
pub fn estimate(amount: Amount, material: MaterialId) -> Text {
  places = if amount < 10 { 4 } else { 1 }
  "{locale.number(amount, max_decimals: places)} {desk.book.materials[material].unit}"
}

pub fn stock(amount: Amount, material: MaterialId) -> Text {
  "{quantity(amount, material)} of {desk.book.materials[material].name}"
}

pub fn contents(what: Contents) -> Text {
  match what {
    :goods(goods) => "{locale.number(goods.count)} × {desk.book.products[goods.product].name}"
    :loose(loose) => stock(loose.quantity, loose.material)
  }
}

pub fn rate(percent: DutyRate) -> Text { "{locale.number(percent, max_decimals: 2)}%" }

pub fn money(sum: Money) -> Text { locale.money(sum, desk.book.permit.currency, decimals: 2) }

// A return's duty, in that return's own currency.
pub fn charge(sum: Money, currency: Currency) -> Text {
  "{locale.money(sum.abs(), currency, decimals: 2)}{if sum < 0 { " credit" } else { "" }}"
}

pub fn period(report: Report) -> Text {
  after = report.after else return "Up to {locale.date(report.last_day)}"
  "{locale.date(day_after(after))} to {locale.date(report.last_day)}"
}

pub fn caption(report: Report) -> Text {
  permit = if report.permit_number.is_blank() { "" } else { "permit {report.permit_number}" }
  [period(report), report.holder, permit].filter(part => not part.is_blank()).join(" · ")
}

pub fn days(count: Int) -> Text { count.with_noun("day", "days") }

pub fn countdown(days_left: Int) -> Text {
  match days_left {
    0 => "today"
    1.. => "in {days(days_left)}"
    else => "{days(-days_left)} ago"
  }
}

pub fn extra_goods(remedy: Remedy) -> Text {
  "{locale.number(remedy.extra)} more × {desk.book.products[remedy.product].name}"
}

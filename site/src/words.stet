// How the book's figures are written on the page.
import locale
import ./desk
import ./rules/forecast { Remedy }
import ./rules/units { Amount, MaterialId, Money }

pub fn number(amount: Amount) -> Text { locale.number(amount, max_decimals: 4) }

pub fn quantity(amount: Amount, material: MaterialId) -> Text {
  "{number(amount)} {desk.book.materials[material].unit}"
}

pub fn money(sum: Money) -> Text { locale.money(sum, desk.book.permit.currency, decimals: 2) }

pub fn days(count: Int) -> Text { count.with_noun("day", "days") }

pub fn countdown(days_left: Int) -> Text {
  match days_left {
    0 => "today"
    1.. => "in {days(days_left)}"
    else => "{days(-days_left)} ago"
  }
}

pub fn extra_goods(remedy: Remedy) -> Text {
  "{locale.number(remedy.extra)} more × {desk.book.products[remedy.product].name}"
}

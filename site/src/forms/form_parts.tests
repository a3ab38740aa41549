import ../rules/units { Amount }

test without_zeros {
  "1000.0000" => "1000"
  "1000"      => "1000"
  ""          => ""
}

test "any quantity keeps its value, and loses every zero that it can" (quantity: Quantity) {
  shown = without_zeros("{quantity}")
  expect Amount.read(shown) == quantity
  expect not (shown.has('.') and (shown.ends_with("0") or shown.ends_with(".")))
}

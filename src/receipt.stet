// Shows a quote to a person.
import unicode
import ./quote { Charge, Quote }
import ./units { km_text }

type Row = List<Text>

// Lists each ride with the steps that priced it, and then the fare and each operator's portion.
pub fn text(quote: Quote) -> Text {
  var rows = quote.charges.flat_map(charge => charge_rows(charge))
  rows.push(["Fare", "{quote.total}"])
  for operator, amount in quote.portions { rows.push(["  to {operator}", "{amount}"]) }
  unicode.format_table(rows, [:left, :right])
}

fn charge_rows(charge: Charge) -> List<Row> {
  var rows: List<Row> = [["{charge.operator}: {charge.from} to {charge.to}"]]
  rows.push(["  base fare for {km_text(charge.km)}", "{charge.base_fare}"])
  rows.push([])
  rows
}

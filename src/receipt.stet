// Shows a quote to a person or to another program.
import fares { Charge, Money, PricedRoute, Quote }
import format
import json { Json }
import unicode
import ./units { km_text }

type Row = List<Text>

// Lists each ride with the steps that priced it, and then the fare and each operator's portion.
pub fn text(quote: Quote) -> Text {
  var rows = quote.charges.flat_map(charge => charge_rows(charge))
  rows.push(["Fare", "{quote.total}"])
  for operator, amount in quote.portions { rows.push(["  to {operator}", "{amount}"]) }
  unicode.format_table(rows, [:left, :right])
}

// Lists the legs to take, and then gives their receipt.
pub fn route_text(found: PricedRoute) -> Text {
  // As in the receipt, a table keeps a line break or an escape in a name from reaching the screen.
  rows: List<Row> = found.route.map(leg => ["Take {leg.line} from {leg.from} to {leg.to}"])
  unicode.format_table(rows, [:left]) + "\n" + text(found.quote)
}

fn charge_rows(charge: Charge) -> List<Row> {
  var rows: List<Row> = [["{charge.operator}: {charge.from} to {charge.to}"]]
  base = charge.base
  if base.covered_km > 0 { rows.push(["  pass covers {km_text(base.covered_km)}", "0"]) }
  if base.charged_km > 0 {
    kind = if base.short_hop is some(name) { "{name} special" } else { "base fare" }
    rows.push(["  {kind} for {km_text(base.charged_km)}", "{base.price}"])
  }

  if charge.discount > 0 { rows.push(["  transfer discount", "-{charge.discount}"]) }
  for extra in charge.supplements {
    rows.push(["  {extra.express} supplement for {km_text(extra.km)}", "{extra.price}"])
  }

  if charge.child_reduction > 0 {
    rows.push(["  child reduction", "-{charge.child_reduction}"])
  }

  rows.push([])
  rows
}

// Quote itself isn't Json, or one could be read in whose portions don't match its charges.
data QuoteJson is Json { total: Money, portions: Map<Text, Money>, charges: List<Charge> }

fn QuoteJson.new(quote: Quote) -> QuoteJson {
  QuoteJson { total: quote.total, portions: quote.portions, charges: quote.charges }
}

pub fn json_text(quote: Quote) -> Text { json.pretty(json.encode(QuoteJson.new(quote))) + "\n" }

data RouteJson is Json { route: List<LegJson>, quote: format.Flat<QuoteJson> }
data LegJson { line: Text, from: Text, to: Text }

pub fn route_json_text(found: PricedRoute) -> Text {
  route = found.route.map(leg => LegJson { line: leg.line, from: leg.from, to: leg.to })
  fields = RouteJson { route, quote: format.Flat(QuoteJson.new(found.quote)) }
  json.pretty(json.encode(fields)) + "\n"
}

// Job files for the tests, and ways to change one of their fields.
import json

pub const bracket_json: Str = embed "../examples/bracket.json"
pub const request_json: Str = embed "../examples/request.json"

// Without agreed prices, its rows are at 38.75, 2.00 and 1.44.
pub const spacer_json = """
  \{"part": "Spacer", "max_quantity": 300, "min_margin_percent": 20, "break_quantities": [50, 200],
   "processes": [
     \{"name": "Mill", "hourly_rate": 60, "setup_minutes": 30, "cycle_seconds": 30,
      "scrap_percent": 0, "sheet": \{"cost": 0.5, "parts": 1}}]}
  """

pub const tooled_spacer_json = """
  \{"part": "Spacer", "max_quantity": 300, "min_margin_percent": 20,
   "break_quantities": [101, 250, 300], "separate_charges": true,
   "processes": [
     \{"name": "Mill", "hourly_rate": 60, "setup_minutes": 30, "cycle_seconds": 30,
      "scrap_percent": 0, "sheet": \{"cost": 0.5, "parts": 1}, "tool": \{"cost": 50, "life": 100}}]}
  """

// The lathe is cheapest from 1,081.
pub const pin_json = """
  \{"part": "Pin", "max_quantity": 5000, "min_margin_percent": 25, "separate_charges": true,
   "processes": [
     \{"name": "Mill", "hourly_rate": 60, "setup_minutes": 60, "cycle_seconds": 60,
      "scrap_percent": 0, "sheet": \{"cost": 2, "parts": 1}},
     \{"name": "Lathe", "hourly_rate": 60, "setup_minutes": 600, "cycle_seconds": 30,
      "scrap_percent": 0, "sheet": \{"cost": 2, "parts": 1}}]}
  """

// Returns a job's text with a field set or added. `path` is spelled as in a refusal, such as
// "processes[1].tool.life". `value` goes in just as it's written, so it needn't be valid.
pub fn with_field(text: Str, path: Str, value: Str) -> Text {
  var tree = tree_of(text)
  if not tree.put_at(steps_of(path), :text("VALUE")) { panic("there's no place for {path}") }
  json.pretty(tree.json()).replace(`"VALUE"`, value)
}

// Sets each field in turn.
pub fn with_fields(text: Str, fields: [(Str, Str)]) -> Text {
  var changed: Text = text
  for (path, value) in fields { changed = with_field(changed, path, value) }
  changed
}

pub fn without_field(text: Str, path: Str) -> Text {
  var tree = tree_of(text)
  _ = tree.remove_at(steps_of(path)) else panic("there's no {path}")
  json.pretty(tree.json())
}

// Sets `agreed_prices`, from each entry's quantity and the text of its unit price.
pub fn with_agreed(text: Str, agreed: [(Int, Str)]) -> Text {
  entries =
    agreed.map(((quantity, price)) => "\{\"quantity\": {quantity}, \"unit_price\": {price}}")
  with_field(text, "agreed_prices", "[{entries.join(", ")}]")
}

fn tree_of(text: Str) -> json.Tree { json.Tree.read_json(text) else panic("it isn't JSON") }

fn steps_of(path: Str) -> List<Str> {
  path.split_in(ascii_set(".[]")).filter(step => not step.is_empty())
}

test "only the named field changes, and numbers stay as they're written" {
  text = `{"a": 7, "b": [{"a": 7}, {"a": 7, "c": 2.50}]}`
  expect with_field(text, "b[1].a", "1,0").words().list().join("")
    == `{"a":7,"b":[{"a":7},{"a":1,0,"c":2.50}]}`
}

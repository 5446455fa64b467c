// Says how to correct a job's commonest mistakes, where the JSON reader's own words don't.
import json

table Mistake   | correction: LogLine {
  null_list     | "is null, so fill it in or remove it"
  decimal_comma | "must use a decimal point and no commas"
}

// The lists that a job may leave out, and the fields that hold an amount, a time or a percentage.
table likely_mistake(field: Str) -> Mistake? {
  "break_quantities" or "agreed_prices"   => :null_list
  "unit_price" or "hourly_rate" or "cost" => :decimal_comma
  "setup_minutes" or "cycle_seconds"      => :decimal_comma
  "min_margin_percent" or "scrap_percent" => :decimal_comma
  else                                    => none
}

// `written` is the job's text from the start of a value on.
fn Mistake.is_in(self, written: [u8]) -> Bool {
  match self {
    :null_list => written.starts_with("null")
    :decimal_comma => {
      quoted = (written.strip_prefix(`"`) else return false).cut('"').0

      // JSON has two ways to spell a comma.
      quoted.has(',') or quoted.lower_ascii().contains(`\u002c`)
    }
  }
}

// A refusal says where the value is but not what it was, so this needs the job's text too.
pub fn for_refusal(refusal: json.Error, text: [u8]) -> LogLine? {
  if refusal.cause is not :invalid { return none }

  // Unlike `path`, this hides a name that isn't a field there, such as a "cost" in the wrong place.
  field = try refusal.logged_path().split('.').last()
  mistake = try likely_mistake(field)
  if mistake.is_in(text[try refusal.offset..]) { mistake.correction } else { none }
}

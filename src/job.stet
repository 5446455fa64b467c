// What the quoting desk enters: a part, the range to quote, and the ways to make it.
//
// The upper limits here keep the arithmetic exact. They aren't business rules.
import json { Json }
import unicode
import ./corrections
import ./cost

pub const largest_quantity = 100_000_000

// In cents. A cost times `hundred_percent` has to stay below 2^53, where the SIMD loops' floats are
// exact.
pub const largest_cost = 900_000_000_000

// 100%, in the hundredths of a percent that a percentage's `units` counts.
pub const hundred_percent = 10_000

pub type Hundredths = Decimal(2)
pub type Money = Hundredths where 0 <= it <= 10_000_000
pub type HourlyRate = Hundredths where 0 <= it <= 100_000
pub type SetupMinutes = Hundredths where 0 <= it <= 1_000_000
pub type CycleSeconds = Hundredths where 0 <= it <= 1_000_000
pub type ScrapPercent = Hundredths where 0 <= it <= 90
pub type MarginPercent = Hundredths where 0 <= it < 100
pub type Quantity = Int where 1 <= it <= largest_quantity
pub type PartCount = Int where 1 <= it <= 1_000_000_000_000
pub type BreakCount = Int where it >= 1

pub type BreakQuantities = List<Quantity>
  where 1 <= it.size <= 100, "must list 1 to 100 quantities",
    every at in 1..it.size { it[at - 1] < it[at] }, "must be strictly rising"

pub type UnitPrice = Hundredths where 0.01 <= it <= 10_000_000

// The unit price of every order in the row that starts at `quantity`.
pub data AgreedPrice is Json { quantity: Quantity, unit_price: UnitPrice }

pub type AgreedPrices = List<AgreedPrice>
  where 1 <= it.size <= 101, "must list 1 to 101 entries",
    every at in 1..it.size { it[at - 1].quantity < it[at].quantity },
    "must have strictly rising quantities"

pub type Name = Text where is_name(it), "must be one line of text, and not blank"

fn is_name(text: Str) -> Bool {
  not text.is_blank() and not text.chars.any(char => char.is_unsafe_to_print())
}

pub data Sheet is Json { cost: Money, parts: PartCount }

// `life` counts the parts that one tool starts, whether or not they're scrapped.
pub data Tool is Json { cost: Money, life: PartCount }

pub data Process is Json {
  name: Name,
  hourly_rate: HourlyRate,
  setup_minutes: SetupMinutes,
  cycle_seconds: CycleSeconds,
  scrap_percent: ScrapPercent,
  sheet: Sheet,
  tool: Tool? = none,
}

pub data Job {
  part: Name,
  min_quantity: Quantity = 1,
  max_quantity: Quantity,
  min_margin_percent: MarginPercent,
  max_breaks: BreakCount = 6,
  break_quantities: BreakQuantities? = none,
  agreed_prices: AgreedPrices? = none,
  separate_charges: Bool = false,
  processes: List<Process>,
}
  where min_quantity <= max_quantity, "min_quantity is above max_quantity",
    are_within(break_quantities, min_quantity, max_quantity),
    "break_quantities must all be from min_quantity to max_quantity",
    agreed_prices is none or break_quantities is not none,
    "agreed_prices needs break_quantities, so add those or remove agreed_prices",
    are_at_breaks(agreed_prices, min_quantity, break_quantities),
    "each quantity in agreed_prices must be min_quantity or one of break_quantities",
    processes.size >= 1, "there must be at least one process",
    has_distinct_names(processes), "two processes have the same name",
    cost.cheapest(processes, max_quantity).cost <= largest_cost,
    "an order of max_quantity would cost over 9 billion"

Job is Json { null_is_none = false }

fn are_within(quantities: BreakQuantities?, first: Quantity, last: Quantity) -> Bool {
  if quantities is some(named) { named.all(quantity => first <= quantity <= last) } else { true }
}

fn are_at_breaks(prices: AgreedPrices?, first: Quantity, quantities: BreakQuantities?) -> Bool {
  some(agreed) = prices else return true
  some(named) = quantities else return false
  agreed.all(entry => entry.quantity == first or named.has(entry.quantity))
}

fn has_distinct_names(processes: [Process]) -> Bool {
  Set.of(processes.map(process => unicode.name_key(process.name))).size == processes.size
}

// Unknown fields are refused, since a misspelled "tool" would otherwise be costed as free.
pub fn parse(text: [u8]) -> Job {
  json.decode_strict<Job>(text) catch e {
    reason = corrections.for_refusal(e, text) else fail e
    fail json.Error { ..e, reason }
  }
}

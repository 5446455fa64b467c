// Setup and tooling, when they're shown apart from the unit price.
import ./margin { Charge }

// Every order in a row pays each of these once.
pub data Charges { setup: Charge = 0, tooling: Charge = 0 }

pub fn Charges.total(self) -> Charge { @setup + @tooling }

// The sheet that's open, and what follows from it.
import ./ledger { Ledger }
import ./sample

pub live current = sample.party
pub live books = Ledger(@current)
pub live families = @current.families
pub live currency = @current.currency

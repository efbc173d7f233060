// Short ways to write the values that many modules' tests need.
import big { Nat }
import ./policy { Demand, Mix, Requirement }

pub fn nat(n: Int) -> Nat { Nat.from_u64(u64(n)) }
pub fn at_any_length(mix: Mix) -> Demand { :mix(Requirement { mix }) }

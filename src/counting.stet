// A term for the claims that count things.

pub spec fn one_if(condition: Bool) -> Int {
  if condition { 1 } else { 0 }
}

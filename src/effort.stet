// Effort stands in for time, so that a search can be limited and still give the same answer on
// every run. It's counted in terms of Erlang's formula, which is the solver's smallest step.

// A result, and the effort that it took. Every function whose effort counts returns one. A caller
// that keeps count calls `charge`, and any other just reads `value`, as claims do.
pub data Metered<T> { value: T, effort: Int }

pub fn Metered.charge(take self, edit total: Int) -> T {
  total += @effort
  take @value
}

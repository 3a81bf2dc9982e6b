// The best landings, which the browser remembers.
import storage
import ./rules/recording { Recording }
import ./rules/records { Records, landing_of }

live slot = storage.slot("records", Records {})
pub live bests = @slot.value

pub fn enter(recording: Recording) {
  if landing_of(recording) is some(landing) { @slot.change(it => it.enter(landing)) }
}

// Which story is being told.
import router
import ./link { seed_to_tell }
import ./story { Story }

pub live seed = seed_to_tell(router.query("seed"))
pub live tale = Story(@seed)

// The same seed can be told again, so the seed alone doesn't say when a telling begins.
pub var retellings = 0

pub fn retell(new_seed: Int) {
  @retellings += 1
  router.push("?seed={new_seed}")
}

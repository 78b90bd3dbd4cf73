// The state of the page: which island this is, and how the day is going.
import router
import worker
import ./island/island { Island, Seed, generate }

// Without a number in the address, everyone gets the same island on the same day.
var todays_seed: Seed = (Clock.now().ms() / 24h.ms()).floor_mod(999_999) + 1
pub live seed: Seed = Seed.of(router.query("island")?.to_int() else 0) else @todays_seed

pub var island: Island? = none

task raise_island {
  restart on @seed

  @island = none
  chosen = @seed
  @island = await worker.run(() => generate(chosen)) else generate(chosen)
}

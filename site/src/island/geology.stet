// Where the page gets its land from. It's a port so that tests can use hills that they know by
// heart.
import worker
import ./island { Plan, Seed, raise_land }

pub port Geology {
  raise(seed: Seed) within forever -> Plan
}

pub data Generated {}

pub Generated is Geology {
  fn raise(self, seed: Seed) -> Geology.raise {
    :ok(await worker.run(() => raise_land(seed)) else raise_land(seed))
  }
}

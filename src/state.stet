// The state that all connections share. A change runs on a draft, so one that's refused or panics
// leaves the state as it was.
import shared_state { SharedState }
import ./depot { Depot }

pub shared port Shared = SharedState<State>

pub type State { depot: Depot }

pub fn new(take depot: Depot) -> SharedState<State> { shared_state.new(State { depot }) }

pub fn read_depot<R: Copy + Owned, E>(look: pure fn(Depot) -> R fails E) -> R fails E {
  shared_state.read(Shared, state => look(state.depot))
}

pub fn change_depot<R: Copy + Owned, E>(change: pure fn(edit Depot) -> R fails E) -> R fails E {
  shared_state.change(Shared, (state, _) => change(edit state.depot))
}

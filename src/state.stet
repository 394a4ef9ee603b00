// The state that all connections share. A change runs on a draft, so one that's refused or panics
// leaves the state as it was.
import shared_state { SharedState, Visitor }
import tasks
import ./depot { Depot }
import ./events { Journal }

const events_kept = 100_000

pub const event_added = tasks.Notify.new()

pub shared port Shared = SharedState<State>

pub type State { depot: Depot, journal: Journal }

fn State.visit_tables(edit self, edit visitor: Visitor) { @journal.visit(edit visitor) }

pub fn new(take depot: Depot) -> SharedState<State> {
  shared_state.new(State { depot, journal: Journal(events_kept) }, State.visit_tables)
}

pub fn read_depot<R: Copy + Owned, E>(look: pure fn(Depot) -> R fails E) -> R fails E {
  shared_state.read(Shared, state => look(state.depot))
}

pub fn read_journal<R: Copy + Owned>(look: pure fn(Journal) -> R) -> R {
  shared_state.read(Shared, state => look(state.journal))
}

// Every change to the depot goes through here, so none is missing from the journal.
pub fn change_depot<R: Copy + Owned, E>(change: pure fn(edit Depot) -> R fails E) -> R fails E {
  shared_state.change(Shared, (state, tx) => {
    before = state.depot
    answer = change(edit state.depot)
    if state.journal.record(before, state.depot) { tx.wake_all(event_added) }
    answer
  })
}

// All that the server knows, and the rules that every change to it has to follow.
import server/saved_state
import server/store
import ./devices { Devices }
import ./outboxes { Outboxes }
import ./rosters { Rosters }

pub type State {
  pub rosters: Rosters = Rosters(),
  pub devices: Devices = Devices(),
  pub outboxes: Outboxes = Outboxes(),
}

pub State is store.Tables

pub const database = saved_state.Database<State>.new()

pub State is saved_state.Stored {
  fn rules(_before: State, _after: State, edit _tx: saved_state.Tx) {}
}

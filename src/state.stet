// All that the server knows, and the rules that every change to it has to follow.
import server/saved_state
import server/store
import ./devices { Devices }
import ./last_seen { LastSeen }
import ./outboxes { Outboxes }
import ./pace { Pace }
import ./promises
import ./record_promises
import ./rosters { Rosters }

pub type State {
  pub rosters: Rosters = Rosters(),
  pub last_seen: LastSeen = LastSeen(),
  pub devices: Devices = Devices(),
  pub outboxes: Outboxes = Outboxes(),
  pub pace: Pace = Pace(),
}

pub State is store.Tables

pub proof fn new_state_is_valid() {
  claim State {}.rosters.is_valid() and State {}.last_seen.is_valid()
}

pub const database = saved_state.Database<State>.new()

pub State is saved_state.Stored {
  // This runs after every change, and nothing is saved or sent if a rule is broken.
  fn rules(before: State, after: State, edit tx: saved_state.Tx) {
    is_private = after.outboxes.notices.all_changes(before.outboxes.notices, (key, _, notice) => {
      match notice {
        some(:available(from, _) | :still_available(from, _)) =>
          after.rosters.may_see(key.0, from.name)

        some(:absent(owner, _) | :last_seen(_, owner, :available | :absent(_, _) | :unknown)) =>
          after.rosters.may_see(key.0, owner)

        // Someone who loses approval is told that the devices they could see are gone.
        some(:unavailable(from, _)) => before.rosters.may_see(key.0, from.name)
        else => true
      }
    })

    kept_private = tx.keeps_rule("nobody is sent a status without its owner's approval", is_private)
    proved require kept_private

    was_asked = after.rosters.subscriptions.all_changes(
      before.rosters.subscriptions,
      (_, old_row, new_row) => new_row is not some(:approved) or old_row is not none,
    )
    kept_asked = tx.keeps_rule("nobody is approved who hasn't asked", was_asked)
    proved require kept_asked

    // These are only proved, since checking them would take as long as the change did.
    if not tx.skips_proof {
      proved require if before.rosters.is_valid() { after.rosters.is_valid() }
      proved require if before.rosters.is_valid() { promises.tells_every_change(before, after) }

      proved require promises.says_only_truth(before, after)
      proved require record_promises.keeps_records(before, after, tx.now)
      proved require promises.stamps_are_true(before, after, tx.now)
    }
  }
}

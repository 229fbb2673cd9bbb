// roster --port N [--domain NAME] [--data DIR]
//
// An XMPP presence server for a volunteer center. README.md describes what it speaks.
import cli
import net
import system
import tasks
import server/listener
import server/saved_state
import ./commands
import ./departures
import ./jid
import ./last_seen { LastSeen }
import ./room { FullDisk, LastFullDisk }
import ./rosters { Rosters }
import ./lines { LineKeeper, Lines }
import ./state { database }
import ./talk

// A roster is only edited by a client's request, so the claims of `commands.run` cover every edit.
claim never uses Rosters.apply except [commands.run]
claim never uses Rosters.set_contact except [commands.run]
claim never uses Rosters.remove_contact except [commands.run]

// The same goes for a change of parting words.
claim never uses LastSeen.change_words except [commands.run]
claim never uses LastSeen.save_if_unsaved except [commands.run]

type Domain = Text where jid.parse_domain(it) == it, "must be a domain name in lower case"

data Options is cli.Cli {
  port: net.Port,                // where to listen, on this machine
  domain: Domain = "localhost",  // what follows the @ in each volunteer's address
  data: cli.File?,               // the folder that holds the rosters (data by default)
}

fn run_listener(options: Options) {
  has_listened = listener.serve(
    "127.0.0.1",
    options.port,
    talk.options,
    port => Console.line("listening on 127.0.0.1:{port}"),
    connection => talk.handle_connection(edit connection, options.domain),
    talk.send_goodbye,
    background: departures.sweep,
  )
  if not has_listened { tasks.quit(1) }
}

fn main() {
  system.private_file_modes()  // so that this machine's other users can't read the rosters
  options = cli.read<Options>("roster")
  data: Path = options.data?.path() else "data"
  with saved_state.Store = database.open_in(data), FullDisk = LastFullDisk(), Lines = LineKeeper() {
    database.upkeep().run(() => run_listener(options))
  }
}

// The stored data, and the rules that every change to it has to pass.
import json { Json }
import time { Date }
import tzdata
import zone { Zone }
import server/saved_state { Tx }
import server/store
import ./access { Role }
import ./billing/contracts { Contract, Minutes }
import ./billing/sharing { Share }

pub type Name = Text where not it.is_blank() and it.size <= 200, "must be 1 to 200 bytes"

pub type ZoneName = Text
  where tzdata.load(it) is not none, "must be a time zone, such as Europe/Berlin"

pub data Client { name: Name, account_manager: Text, time_zone: Text, first_contract: Contract }

pub fn Client.zone(self) -> Zone {
  tzdata.load(@time_zone) else panic("it came in as a ZoneName")
}

pub fn Client.has_begun(self, date: Date, now: Moment) -> Bool { @zone().start_of_day(date) <= now }

// Someone who speaks for a client.
pub data Contact { added_by: Text }

pub type Shares = List<Share>
  where 1 <= it.size <= 200 and Set.of(it.map(share => share.client)).size == it.size,
    "must name 1 to 200 clients, each once"

pub data Ticket {
  title: Name,
  shares: Shares,
  is_rush: Bool = false,
  estimate_minutes: Minutes = 0,  // for the whole job, before rounding and rates
  is_done: Bool = false,
}

pub Ticket is Json

pub data TicketIndexes { client: store.Index<Text> }

pub TicketIndexes is store.Indexes<Text, Ticket> {
  fn add_keys(edit self, _id: Text, ticket: Ticket) {
    for share in ticket.shares { @client.add(share.client) }
  }
}

// A client's id, and the first day of a month.
pub type MonthKey = (Text, Date)

pub data State {
  clients: store.Table<Text, Client> = store.Table(),
  amendments: store.Table<MonthKey, Contract> = store.Table(),   // the terms from that month on
  contacts: store.Table<(Text, Text), Contact> = store.Table(),  // by client and person
  tickets: store.Table<Text, Ticket, store.InMemory, TicketIndexes> = store.Table(),
}

pub State is store.Tables

pub const database = saved_state.Database<State>.new()

pub State is saved_state.Stored {
  keeps_members = true

  fn rules(before: State, after: State, edit tx: Tx) {
    State { clients, amendments, contacts, tickets: _ } = after
    is_manager = tx.role >= Role.manager.rank

    tx.guard_rule(
      "only a manager changes a client",
      clients.all_changes(before.clients, (_, _, _) => is_manager)
        and amendments.all_changes(before.amendments, (_, _, _) => is_manager)
        and contacts.all_changes(before.contacts, (_, _, _) => is_manager),
    )
    tx.guard_rule("a month's terms are fixed once it begins", keeps_terms(before, after, tx.now))
  }
}

fn keeps_terms(before: State, after: State, now: Moment) -> Bool {
  keeps_first = after.clients.all_changes(before.clients, (_, was, row) => {
    was is none or (row?.first_contract == was?.first_contract and row?.time_zone == was?.time_zone)
  })

  keeps_first and after.amendments.all_changes(before.amendments, ((id, first_day), _, _) => {
    after.clients.get(id) is some(client) and not client.has_begun(first_day, now)
  })
}

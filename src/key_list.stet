// The list of every working key, by which engineers find those that someone left behind.
//
// server/api_keys only lists one holder's keys at a time, so this goes through everyone who could
// have any. No key is copied, so one that has ended can't be listed.
import json { Json }
import server/api_keys
import server/http { Request, SignedIn }
import server/members { Members }
import server/verbs { Verbs }
import ./access { Holder }
import ./names { Name }
import ./paging { PageWanted }
import ./queries { Only }
import ./state { database, State }

const holders_per_batch = 200

pub fn add_routes(edit router: http.Router<Text>) { router.read("GET /keys", list) }

pub data HolderView { kind: Text, name: Text }
pub HolderView is Json { kind as "type" }

pub data Entry {
  id: Text,
  label: Text,
  created_at: Moment,
  creator: Text?,
  creator_removed: Bool,
  holder: HolderView,
}

pub data Listing { keys: List<Entry>, next: Text? }
pub Entry is Json
pub Listing is Json { writes_null = true }

// A query's Bool has more spellings than these two.
type Flag = Text where it == "true" or it == "false", "must be true or false"

// An empty value doesn't turn a filter off, or a script that lost an id would get everyone's keys.
data Filter { creator: Text? = none, creator_removed: Flag? = none }
Filter is http.Query { null_is_none = false }

fn Filter.keeps(self, entry: Entry) -> Bool {
  (@creator is none or @creator == entry.creator)
    and (@creator_removed is none or (@creator_removed == "true") == entry.creator_removed)
}

fn list(
  _engineer: SignedIn<Text>,
  _: Only<Filter, PageWanted>,
  request: Request,
  filter: Filter,
  wanted: PageWanted,
) -> Listing {
  // The keys are read first, so the State can't be from before one of their holders was saved.
  everyone = database.members()
  database.read(request, state => page(state, everyone, filter, wanted))
}

fn page(state: State, everyone: Members, filter: Filter, wanted: PageWanted) -> Listing {
  start = Position.of_cursor(wanted.from)
  var entries = List<Entry>(), reached: Position? = none
  var holders: List<Holder> = if start is some(it) {
    [it.holder]
  } else {
    holders_after(state, none)
  }

  while not holders.is_empty() {
    for holder in holders {
      // The library orders them by `created_at`, which goes back with the clock. Ids never do.
      for key in api_keys.list(everyone, :team(holder.team())).sorted_by(key => key.id[..]) {
        if start is some(it) and it.holder == holder and key.id <= it.id { continue }
        entry = entry_for(key, holder, everyone)
        if not filter.keeps(entry) { continue }
        if entries.size == wanted.limit {
          return Listing { keys: entries, next: reached?.cursor() }
        }

        entries.push(entry)
        reached = Position { holder, id: key.id }
      }
    }

    holders = holders_after(state, holders.last())
  }

  Listing { keys: entries, next: none }
}

// An engineer's id is never used again, even if their name is.
fn entry_for(key: api_keys.Key, holder: Holder, everyone: Members) -> Entry {
  Entry {
    id: key.id,
    label: key.label,
    created_at: key.created_at,
    creator: key.creator,
    creator_removed: key.creator is some(id) and everyone.get(id) is none,
    holder: match holder {
      :gateway(name) => HolderView { kind: "gateway", name }
      :merchant(name) => HolderView { kind: "merchant", name }
    },
  }
}

// Returns the next few holders in the list's order, and is empty only at its end.
fn holders_after(state: State, last: Holder?) -> List<Holder> {
  match last {
    none => gateways_after(state, "")
    some(:gateway(name)) => gateways_after(state, name)
    some(:merchant(name)) => merchants_after(state, name)
  }
}

fn gateways_after(state: State, name: Str) -> List<Holder> {
  found = state.gateways.all().after(name).limit(holders_per_batch).keys()
  if found.is_empty() { return merchants_after(state, "") }
  found.map(it => Holder.gateway(as_name(it)))
}

// A key from before there was a `keyed_merchants` can only be found by its merchant's events.
fn merchants_after(state: State, name: Str) -> List<Holder> {
  var found = state.keyed_merchants.all().after(name).limit(holders_per_batch).keys()
    + state.merchants.all().after(name).limit(holders_per_batch).keys()
  found.sort()
  found.dedup()
  found.first_items(holders_per_batch).map(it => Holder.merchant(as_name(it)))
}

fn as_name(text: Str) -> Name { Name.of(text) else panic("a holder is saved under its Name") }

// ## Cursors

// The last key of a page. A holder's later keys have greater ids, so the next page can be found
// even if this one has been revoked.
data Position { holder: Holder, id: Text }

fn Position.cursor(self) -> Text { paging.write_cursor((@holder.team(), @id)) }

// Returns none, which stands for the first page, for any text that isn't this list's cursor.
fn Position.of_cursor(cursor: Str) -> Position? {
  (team, id) = try paging.read_cursor<(Text, Text)>(cursor)
  Position { holder: try Holder.of_team(team), id }
}

// A drill while it's being written. Each field holds just what was typed, right or wrong, and an
// event names its site or delivery by an id, which no edit changes and no later row is given.
import unicode
import ./camp { Site }
import ./clock { Minute, at }
import ./recipes { Supply }
import ./script { Cue, Event, Order, Script }
import ./vetting { Drill, Entry, Fault, approve }
import ./words

pub data SiteRow { key id: Int, name: Text = "", people: Text = "", drive: Text = "" }
pub data DeliveryRow { key id: Int, supply: Supply = :water, amount: Text = "", at: Text = "" }

pub table Kind | label: Str {
  arrive       | "People arrive"
  leave        | "People leave"
  road         | "Drive changes"
  loss         | "Supply is lost"
  delay        | "Delivery is delayed"
  cancel       | "Delivery is cancelled"
}

// Its kind says which of the other fields count. `figure` is the people, the drive or the amount.
pub data EventRow {
  key id: Int,
  at: Text = "",
  kind: Kind = :arrive,
  site: Int? = none,
  delivery: Int? = none,
  supply: Supply = :water,
  figure: Text = "",
  until: Text = "",
  message: Text = "",
}

pub fn EventRow.is_about_site(self, id: Int) -> Bool {
  @kind is :arrive | :leave | :road and @site == id
}

pub fn EventRow.is_about_delivery(self, id: Int) -> Bool {
  @kind is :delay | :cancel and @delivery == id
}

// There's an amount in the stores for each Supply, in the order of its table.
pub type Form {
  pub title: Text,
  pub briefing: Text,
  pub sites: List<SiteRow>,
  pub stores: List<Text>,
  pub beans: Text,
  pub deliveries: List<DeliveryRow>,
  pub events: List<EventRow>,
  next_id: Int,
}

// Each row's first id is its place in the drill's list.
pub fn Form.new(drill: Drill) -> Form {
  Form {
    title: drill.title,
    briefing: drill.briefing,
    sites: List.filled_by(drill.sites.size, id => site_row(id, drill.sites[id])),
    stores: Supply.all.map(supply => "{drill.stored(supply)}"),
    beans: "{drill.beans}",
    deliveries: List.filled_by(drill.deliveries.size, id => delivery_row(id, drill.deliveries[id])),
    events: List.filled_by(drill.events.size, id => event_row(id, drill.events[id])),
    next_id: drill.sites.size + drill.deliveries.size + drill.events.size,
  }
}

fn site_row(id: Int, site: Site) -> SiteRow {
  SiteRow { id, name: site.name, people: "{site.people}", drive: "{site.drive}" }
}

fn delivery_row(id: Int, order: Order) -> DeliveryRow {
  DeliveryRow { id, supply: order.supply, amount: "{order.amount}", at: words.time(order.at) }
}

fn event_row(id: Int, cue: Cue) -> EventRow {
  row = EventRow { id, at: words.time(cue.at), message: cue.message }
  match cue.event {
    :headcount(site, change) if change < 0 => EventRow {
      ..row,
      kind: :leave,
      site,
      figure: "{-change}",
    }
    :headcount(site, change) => EventRow { ..row, kind: :arrive, site, figure: "{change}" }
    :road(site, drive) => EventRow { ..row, kind: :road, site, figure: "{drive}" }
    :loss(supply, amount) => EventRow { ..row, kind: :loss, supply, figure: "{amount}" }
    :delay(delivery, until) => EventRow { ..row, kind: :delay, delivery, until: words.time(until) }
    :cancel(delivery) => EventRow { ..row, kind: :cancel, delivery }
  }
}

fn Form.new_id(edit self) -> Int {
  @next_id += 1
  @next_id - 1
}

pub fn Form.add_site(edit self) {
  id = @new_id()
  @sites.push(SiteRow { id })
}

pub fn Form.add_delivery(edit self) {
  id = @new_id()
  @deliveries.push(DeliveryRow { id })
}

pub fn Form.add_event(edit self) {
  id = @new_id()
  @events.push(EventRow { id })
}

pub fn Form.remove_site(edit self, id: Int) {
  // Its own events go with it, and no others.
  claim @events
    == (old @events).filter(it => not (it.site == id and it.kind is :arrive | :leave | :road))

  @sites.retain(it => it.id != id)
  @events.retain(it => not it.is_about_site(id))
}

pub fn Form.remove_delivery(edit self, id: Int) {
  claim @events
    == (old @events).filter(it => not (it.delivery == id and it.kind is :delay | :cancel))

  @deliveries.retain(it => it.id != id)
  @events.retain(it => not it.is_about_delivery(id))
}

// Fails with a Fault if an entry can't be read, or breaks a rule.
pub fn Form.drill(self) -> Drill {
  approve(Script {
    title: tidy(@title),
    briefing: tidy(@briefing),
    sites: List.filled_by(@sites.size, i => read_site(:site(i), @sites[i])),
    stores: Map.of(Supply.all, it => (it, number(:store(it), "the amount", @stores[Int(it)]))),
    beans: number(:beans, "the portions", @beans),
    deliveries: List.filled_by(@deliveries.size, i => read_order(:delivery(i), @deliveries[i])),
    events: List.filled_by(@events.size, i => @read_cue(:event(i), @events[i])),
  })
}

fn read_site(entry: Entry, row: SiteRow) -> Site {
  people = number(entry, "the number of people", row.people)
  Site { name: tidy(row.name), people, drive: number(entry, "the drive", row.drive) }
}

fn read_order(entry: Entry, row: DeliveryRow) -> Order {
  amount = number(entry, "the amount", row.amount)
  Order { supply: row.supply, amount, at: time(entry, "the time", row.at) }
}

fn Form.read_cue(self, entry: Entry, row: EventRow) -> Cue {
  when = time(entry, "the time", row.at)
  event: Event = match row.kind {
    :arrive => :headcount(@site_of(entry, row), number(entry, "the number of people", row.figure))
    :leave => :headcount(@site_of(entry, row), -number(entry, "the number of people", row.figure))
    :road => :road(@site_of(entry, row), number(entry, "the drive", row.figure))
    :loss => :loss(row.supply, number(entry, "the amount", row.figure))
    :delay => :delay(@delivery_of(entry, row), time(entry, "the new time", row.until))
    :cancel => :cancel(@delivery_of(entry, row))
  }

  Cue { at: when, event, message: tidy(row.message) }
}

fn Form.site_of(self, entry: Entry, row: EventRow) -> Int {
  @sites.find_where(it => it.id == row.site) else fail Fault { entry, why: "choose its site" }
}

fn Form.delivery_of(self, entry: Entry, row: EventRow) -> Int {
  @deliveries.find_where(it => it.id == row.delivery)
    else fail Fault { entry, why: "choose its delivery" }
}

// An accented letter is one character, however it was typed.
fn tidy(typed: Str) -> Text { unicode.nfc(unicode.trim(typed)) }

fn number(entry: Entry, what: Str, typed: Str) -> Int {
  read_number(unicode.trim(typed))
    else fail Fault { entry, why: "{what} must be a whole number, in digits" }
}

// Commas are read only where the page would write them, since "1,5" may mean one and a half.
fn read_number(text: Str) -> Int? {
  value = try text.replace(",", "").parse_digits(10)
  if text.has(',') and text != value.with_commas() { none } else { value }
}

fn time(entry: Entry, what: Str, typed: Str) -> Minute {
  read_time(unicode.trim(typed)) else fail Fault { entry, why: "{what} must be written like 09:30" }
}

// A phone's number pad has no colon, so 9.30 and 0930 will do too.
fn read_time(text: Str) -> Minute? {
  clock = text.replace(".", ":")
  (hours, minutes) = match clock.cut(':') {
    (before, some(after)) if after.size == 2 =>
      (try before.parse_digits(10), try after.parse_digits(10))
    (digits, none) if 3 <= digits.size <= 4 => {
      both = try digits.parse_digits(10)
      (both / 100, both % 100)
    }
    else => return none
  }

  if hours < 24 and minutes < 60 { at(hours, minutes) } else { none }
}

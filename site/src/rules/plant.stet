// The plant that a sheet describes: its places, the streams between them and their readings.
import text_search
import unicode
import ./entry { Amount, Basis, Density }
import ./sheet { Instrument, Quantity, Sheet, Stream }

// `deviation` is one standard deviation, in the reading's own unit.
pub data Reading { amount: Amount, is_exact: Bool, deviation: F64 }

// Whether the balance has to leave it as it is. Any percentage of nothing is nothing, so a flow of
// 0 can be held without being exact. It may be a shut valve, or it may be a dead meter.
pub fn Reading.is_held(self) -> Bool { @is_exact or @deviation == 0.0 }

// Only a machine has to balance. No ore enters a source, and none leaves an outlet.
pub type Role = source | machine | outlet

pub data Place { name: Text, role: Role }

// A stream that joins two places, which are given by their positions in the plant.
pub data Link {
  key id: Int,
  name: Text,
  from: Size,
  to: Size,
  flow: Reading?,
  grade: Reading?,
  solids_percent: Reading?,
  basis: Basis,
  density: Density,
  is_product: Bool,
}

pub data Plant { places: List<Place>, links: List<Link> }

pub fn Link.reading(self, quantity: Quantity) -> Reading? {
  match quantity {
    :flow => @flow
    :grade => @grade
    :solids_percent => @solids_percent
  }
}

pub fn Link.is_water_line(self) -> Bool { @basis == :water }

// Whether its flow is exact, and would move if it were shown as a whole number.
pub fn Link.has_exact_fraction(self) -> Bool {
  @flow is some(flow) and flow.is_exact and flow.amount.units % entry.units_in_one != 0
}

// What its meter would read of these tons.
pub fn Link.metered(self, solids: F64, water: F64) -> F64 {
  match @basis {
    :dry => solids
    :wet => solids + water
    :m3 => solids / entry.to_float(@density) + water
    :water => water
  }
}

// 1 if the stream enters the place, -1 if it leaves, and otherwise 0.
pub fn Link.direction_at(self, place: Int) -> Int {
  if @to == place { 1 } else if @from == place { -1 } else { 0 }
}

// The dry tons that a stream's own flow and Solids % come to, before any adjustment.
pub fn Link.solids_as_read(self) -> F64? {
  if @is_water_line() { return 0.0 }
  flow = entry.to_float(try @flow?.amount)
  if @basis == :dry or flow == 0.0 { return flow }
  share = entry.to_float(try @solids_percent?.amount) / 100.0
  flow * share / @metered(share, 1.0 - share)
}

pub fn Plant.of(sheet: Sheet) -> Plant {
  claim is_made_of(result, sheet.streams.filter(is_connected))

  streams = sheet.streams.filter(is_connected)
  prove every later in 0..streams.size {
    every earlier in 0..later { streams[earlier].id < streams[later].id }
  }

  names = find_places(streams)
  (keys, spellings) = (names.keys(), names.values())
  links = streams.map(stream => link_for(stream, keys))
  prove every i, link in links {
    keys.get(link.from) == source_key(streams[i])
      and keys.get(link.to) == destination_key(streams[i])
  }

  prove every at, place_key in keys {
    (any link in links { link.to == at })
      == (any stream in streams { destination_key(stream) == place_key })
  }

  prove every at, place_key in keys {
    (any link in links { link.from == at })
      == (any stream in streams { source_key(stream) == place_key })
  }

  places = List.filled_by(keys.size, at => Place { name: spellings[at], role: role_at(at, links) })
  Plant { places, links }
}

pub spec fn is_made_of(plant: Plant, streams: [Stream]) -> Bool {
  plant.links.size == streams.size
    and has_distinct_ids(plant.links)
    and (every i, link in plant.links { has_readings_of(link, streams[i]) })
    and (every link in plant.links {
      link.from != link.to and link.from < plant.places.size and link.to < plant.places.size
    })
    and meet_by_name(plant.links, streams)
    and every at, place in plant.places { has_role(place, at, plant.links) }
}

// Two ends are at one place just if they have the same name, and it isn't blank.
spec fn meet_by_name(links: [Link], streams: [Stream]) -> Bool {
  links.size == streams.size and every i, link in links {
    every j, other in links {
      (first, second) = (streams[i].typed, streams[j].typed)
      (link.to == other.from) == is_one_place(first.to, second.from)
        and (link.to == other.to) == (i == j or is_one_place(first.to, second.to))
        and (link.from == other.from) == (i == j or is_one_place(first.from, second.from))
    }
  }
}

pub spec fn has_distinct_ids(links: [Link]) -> Bool {
  every i, link in links {
    every j, other in links { i == j or link.id != other.id }
  }
}

pub spec fn is_one_place(name: Str, other: Str) -> Bool {
  name_key(name) == name_key(other) and not name_key(name).is_empty()
}

// Water lines have a say only in a place that no ore meets.
spec fn has_role(place: Place, at: Int, links: [Link]) -> Bool {
  by_ore = role_for(
    any link in links { link.to == at and link.basis != :water },
    any link in links { link.from == at and link.basis != :water },
  )
  by_any = role_for(any link in links { link.to == at }, any link in links { link.from == at })
  place.role == if by_ore is none { by_any } else { by_ore }
}

fn role_at(place: Size, links: [Link]) -> Role {
  meets_ore = links.any(link => not link.is_water_line() and link.direction_at(place) != 0)
  is_entered = links.any(link => link.to == place and not (meets_ore and link.is_water_line()))
  is_left = links.any(link => link.from == place and not (meets_ore and link.is_water_line()))
  if not is_entered { :source } else if is_left { :machine } else { :outlet }
}

spec fn role_for(is_entered: Bool, is_left: Bool) -> Role? {
  match (is_entered, is_left) {
    (true, true) => :machine
    (true, false) => :outlet
    (false, true) => :source
    (false, false) => none
  }
}

spec fn has_readings_of(link: Link, stream: Stream) -> Bool {
  link.id == stream.id
    and link.is_product == stream.is_product
    and identical(link.flow, reading_of(stream, :flow))
    and link.basis == entry.read_basis(stream.typed.basis)
    and link.density == entry.read_density(stream.typed.density)
    and identical(link.grade, if link.basis == :water { none } else { reading_of(stream, :grade) })
    and identical(
      link.solids_percent,
      if link.basis == :water { none } else { reading_of(stream, :solids_percent) },
    )
}

fn link_for(stream: Stream, keys: [PlaceKey]) -> Link {
  claim has_readings_of(result, stream)

  basis = stream.typed.flow_basis()
  Link {
    id: stream.id,
    name: stream.label(),
    from: keys.find(source_key(stream)) else panic("every source is a place"),
    to: keys.find(destination_key(stream)) else panic("every destination is a place"),
    flow: reading_of(stream, :flow),
    grade: if basis == :water { none } else { reading_of(stream, :grade) },
    solids_percent: if basis == :water { none } else { reading_of(stream, :solids_percent) },
    basis,
    density: entry.read_density(stream.typed.density) else panic("the cell takes only a density"),
    is_product: stream.is_product,
  }
}

pub fn Plant.machines(self) -> List<Size> {
  claim every at: Size {
    result.has(at) == (at < @places.size and @places[at].role == :machine)
  }

  var found = List<Size>()
  for at, place in @places {
    if place.role == :machine { found.push(at) }
  }

  found
}

pub fn Plant.is_feed(self, link: Link) -> Bool {
  not link.is_water_line() and @places[link.from].role == :source
}

pub fn Plant.is_outlet(self, link: Link) -> Bool {
  not link.is_water_line() and @places[link.to].role == :outlet
}

// Whether anything is said of water. If not, the plant is balanced with no thought of it.
pub fn Plant.is_wet(self) -> Bool {
  @links.any(link => link.basis != :dry or link.solids_percent is not none)
}

pub fn Plant.has_water_line(self) -> Bool { @links.any(link => link.is_water_line()) }

pub fn Plant.can_set_aside(self, instrument: Instrument) -> Bool {
  @links.any(
    link => link.id == instrument.stream and link.reading(instrument.quantity)?.is_exact == false
  )
}

// Every reading that takes part in the balance, in the order of the table.
pub fn Plant.instruments(self) -> List<Instrument> {
  claim every instrument: Instrument { result.has(instrument) == has_reading(self, instrument) }

  @links.flat_map(link => {
    measured = Quantity.all.filter(quantity => link.reading(quantity) is not none)
    measured.map(quantity => Instrument { stream: link.id, quantity })
  })
}

pub spec fn has_reading(plant: Plant, instrument: Instrument) -> Bool {
  any link in plant.links {
    link.id == instrument.stream and link.reading(instrument.quantity) is not none
  }
}

// The flows that are held at 0, though they weren't marked exact.
pub fn Plant.held_zeros(self) -> List<Instrument> {
  held = @links.filter(link => link.flow is some(flow) and flow.is_held() and not flow.is_exact)
  held.map(link => Instrument { stream: link.id, quantity: :flow })
}

// The same plant, as if this reading had never been taken.
pub fn Plant.without(self, instrument: Instrument) -> Plant {
  claim result.places == @places and result.links.size == @links.size
  claim every at, link in @links {
    is_its = link.id == instrument.stream
    identical(result.links[at], Link {
      ..link,
      flow: if is_its and instrument.quantity == :flow { none } else { link.flow },
      grade: if is_its and instrument.quantity == :grade { none } else { link.grade },
      solids_percent: if is_its and instrument.quantity == :solids_percent {
        none
      } else {
        link.solids_percent
      },
    })
  }

  var rest = copy self
  for edit link in rest.links {
    if link.id != instrument.stream { continue }
    match instrument.quantity {
      :flow => link.flow = none
      :grade => link.grade = none
      :solids_percent => link.solids_percent = none
    }
  }

  rest
}

// The readings that are in the sheet, but that the balance goes without.
pub fn set_aside_in(sheet: Sheet) -> List<Instrument> {
  sheet.streams.flat_map(stream => {
    aside = Quantity.all.filter(quantity => is_set_aside(stream, quantity))
    aside.map(quantity => Instrument { stream: stream.id, quantity })
  })
}

fn is_set_aside(stream: Stream, quantity: Quantity) -> Bool {
  if not stream.is_aside(quantity) { return false }

  // A water line's grade and Solids % are left out anyway.
  if quantity != :flow and stream.typed.flow_basis() == :water { return false }

  // An imported table with no Solids % may have the remark "solids" under Set aside.
  if quantity == :solids_percent and stream.typed.solids_percent.is_blank() { return false }
  reading_of(stream, quantity) is none
}

// A row with neither end, or with the same place at both, can't be part of any balance.
pub fn is_connected(stream: Stream) -> Bool {
  name_key(stream.typed.from) != name_key(stream.typed.to)
}

// "Débourbeur" and "debourbeur " are one machine, and so are any two names that look the same but
// for their spacing, or for a mark that can't be seen.
pub fn name_key(name: Str) -> Text {
  var visible = ""
  for char in name.chars {
    if not unicode.is_default_ignorable(char) { visible.push_char(char) }
  }

  unicode.words(text_search.fold(visible)).join(" ")
}

// An end that's left blank is outside the plant, at a place that no other stream shares.
type PlaceKey = named(Text) | outside(stream: Int)

fn place_key(name: Str, stream: Int) -> PlaceKey {
  folded = name_key(name)
  if folded.is_empty() { :outside(stream) } else { :named(folded) }
}

fn source_key(stream: Stream) -> PlaceKey { place_key(stream.typed.from, stream.id) }

fn destination_key(stream: Stream) -> PlaceKey { place_key(stream.typed.to, stream.id) }

// Each place is spelled as it was the first time.
fn find_places(streams: [Stream]) -> Map<PlaceKey, Text> {
  claim has_places_of(result, streams)

  var names = Map<PlaceKey, Text>()
  for at, stream in streams {
    invariant has_places_of(names, streams[..at])

    _ = names.get_or_insert(source_key(stream), unicode.trim(stream.typed.from))
    _ = names.get_or_insert(destination_key(stream), unicode.trim(stream.typed.to))
  }

  names
}

spec fn has_places_of(names: Map<PlaceKey, Text>, streams: [Stream]) -> Bool {
  every place_key: PlaceKey {
    names.has(place_key) == any stream in streams {
      destination_key(stream) == place_key or source_key(stream) == place_key
    }
  }
}

// An exact reading can't be set aside, since the balance would then move it.
pub fn reading_of(stream: Stream, quantity: Quantity) -> Reading? {
  // This names the cells itself, so that it doesn't share a slip with `Typed.cells`.
  claim match quantity {
    :flow => is_as_typed(
      result,
      entry.read_amount(stream.typed.flow),
      stream.typed.flow_uncertainty,
      stream.is_flow_aside,
    )
    :grade => is_as_typed(
      result,
      entry.read_percent(stream.typed.grade),
      stream.typed.grade_uncertainty,
      stream.is_grade_aside,
    )
    :solids_percent => is_as_typed(
      result,
      entry.read_percent(stream.typed.solids_percent),
      stream.typed.solids_uncertainty,
      stream.is_solids_aside,
    )
  }

  cells = stream.typed.cells(quantity)
  amount = try quantity.read(cells.value)
  uncertainty = entry.read_uncertainty(cells.uncertainty) else usual_uncertainties[Int(quantity)]
  deviation = match uncertainty {
    :exact => return Reading { amount, is_exact: true, deviation: 0.0 }
    :absolute(size) => entry.to_float(size)
    :percent(share) => entry.to_float(amount) * entry.to_float(share) / 100.0
  }

  if stream.is_aside(quantity) { none } else { Reading { amount, is_exact: false, deviation } }
}

const usual_uncertainties = Quantity.all.map(
  quantity => entry.read_uncertainty(quantity.usual_uncertainty) else panic("it reads")
)

spec fn is_as_typed(found: Reading?, typed: Amount?, uncertainty: Str, is_aside: Bool) -> Bool {
  if entry.read_uncertainty(uncertainty) == some(:exact) {
    is_held_at(found, typed)
  } else {
    gives_way(found, typed, is_aside)
  }
}

spec fn is_held_at(found: Reading?, typed: Amount?) -> Bool {
  if found is some(held) { held.is_exact and typed == held.amount } else { typed is none }
}

// A reading that wasn't marked exact never counts as exact, and is left out just if it's set aside.
spec fn gives_way(found: Reading?, typed: Amount?, is_aside: Bool) -> Bool {
  match found {
    some(kept) => not kept.is_exact and not is_aside and typed == kept.amount
    none => is_aside or typed is none
  }
}

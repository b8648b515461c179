// The slots that refer to one value, and how an edge changes them.
import /src/graph/graph { Action, EdgeId }
import /src/trace/names { Slot }

pub type Holders { all: List<Holder> = [] }  // in order

data Holder { slot: Slot, place: Place }

// Where the value is in a slot's own.
pub data Place {
  item: Int? = none,         // its position, if the slot holds a tuple
  is_managed: Bool = false,  // It's inside a contextlib.closing.
  is_unsure: Bool = false,   // It came out of a collection, and may be another of its items.
  wrapper: EdgeId? = none,   // the latest step that may have put another object in front of it
}

pub fn Holders.new() -> Holders { Holders {} }

// Carries out an action that gives a slot a value.
pub fn Holders.follow(edit self, action: Action, id: EdgeId) {
  match action {
    :fresh(slot) | :constant(slot, _) | :recall(slot, _, _) => @set(slot, [])
    :wrap(to, from) => @set(to, @places_in(from).map(place => Place { ..place, wrapper: id }))
    :manage(slot) => if @is_held_by(slot) { @set(slot, [Place { is_managed: true, wrapper: id }]) }
    :pack(tuple, items) => {
      var places = List<Place>()
      for index, item in items {
        if @place_at(item, none) is some(place) { places.push(Place { ..place, item: index }) }
      }

      @set(tuple, places)
    }
    :take_item(to, tuple, index) => if @place_at(tuple, index) is some(place) {
      @set(to, [Place { ..place, item: none }])
    }
    else => {}
  }
}

pub fn Holders.assign(edit self, to: Slot, from: Slot) { @set(to, @places_in(from)) }

pub fn Holders.set(edit self, slot: Slot, places: [Place]) {
  @all.retain(holder => holder.slot != slot)
  for place in places { @all.push(Holder { slot, place }) }
  @all.sort_by(holder => holder.slot.number)
}

pub fn Holders.drop(edit self, is_dropped: fn(Slot) -> Bool) {
  @all.retain(holder => not is_dropped(holder.slot))
}

pub fn Holders.slots(self) -> List<Slot> { @all.map(holder => holder.slot) }

pub fn Holders.first_slot(self) -> Slot? { @all.first()?.slot }

pub fn Holders.is_empty(self) -> Bool { @all.is_empty() }

pub fn Holders.any(self, is_wanted: fn(Slot) -> Bool) -> Bool {
  @all.any(holder => is_wanted(holder.slot))
}

pub fn Holders.has(self, slot: Slot) -> Bool { @any(other => other == slot) }

// Whether the slot holds the value itself, and not a tuple that it's in.
pub fn Holders.is_held_by(self, slot: Slot) -> Bool { @place_in(slot) is not none }

pub fn Holders.may_be_held_by(self, slot: Slot) -> Bool { @place_at(slot, none)?.is_unsure == true }

pub fn Holders.is_in_tuple(self, slot: Slot) -> Bool {
  @has(slot) and @place_at(slot, none) is none
}

// Whether one of these slots has it for sure, by itself or in a tuple.
pub fn Holders.is_sure_of(self, is_wanted: fn(Slot) -> Bool) -> Bool {
  @all.any(holder => not holder.place.is_unsure and is_wanted(holder.slot))
}

pub fn Holders.place_in(self, slot: Slot) -> Place? {
  place = try @place_at(slot, none)
  if place.is_unsure { none } else { place }
}

fn Holders.place_at(self, slot: Slot, item: Int?) -> Place? {
  @all.first_where(holder => holder.slot == slot and holder.place.item == item)?.place
}

pub fn Holders.places_in(self, slot: Slot) -> List<Place> {
  @all.filter(holder => holder.slot == slot).map(holder => holder.place)
}

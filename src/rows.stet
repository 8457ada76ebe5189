// The rows that the server saves. state.stet has their tables.
import time
import server/store
import ../share/fields { Address, Description, MonthlyRent, Neighborhood, Phone, Title }
import ../share/questions { Lifestyle }

// What a seeker tells hosts about themselves, besides their answers.
pub data Introduction { about: Description, budget: MonthlyRent, move_in: time.Date }

// Dealbreakers about money and dates. They're kept apart from the figures that the other side is
// sent, since only their owner may see them.
pub data Limits { is_money_marked: Bool = false, need_by: time.Date? = none }

// A seeker who isn't listed is shown only to the hosts whom they ask.
pub data Seeker {
  introduction: Introduction,
  lifestyle: Lifestyle,
  is_listed: Bool = true,
  limits: Limits = Limits {},
}

// What a host tells seekers about a room, besides its answers.
pub data RoomDetails {
  title: Title,
  neighborhood: Neighborhood,
  rent: MonthlyRent,
  available_from: time.Date,
  description: Description,
}

pub data Room {
  host_id: Text,
  details: RoomDetails,
  lifestyle: Lifestyle,
  is_listed: Bool = true,
  limits: Limits = Limits {},
}

pub data RoomIndexes { host: store.Index<Text> }

pub RoomIndexes is store.Indexes<Text, Room> {
  fn add_keys(edit self, _id: Text, room: Room) { @host.add(room.host_id) }
}

// All that decides whom a room or a seeker fits.
pub data Side {
  is_host: Bool,
  lifestyle: Lifestyle,
  amount: MonthlyRent,  // the rent or the budget
  start: time.Date,     // "Available from" or "Moving from"
  limits: Limits,
}

pub fn Room.side(self) -> Side {
  Side {
    is_host: true,
    lifestyle: @lifestyle,
    amount: @details.rent,
    start: @details.available_from,
    limits: @limits,
  }
}

pub fn Seeker.side(self) -> Side {
  Side {
    is_host: false,
    lifestyle: @lifestyle,
    amount: @introduction.budget,
    start: @introduction.move_in,
    limits: @limits,
  }
}

// What a host's acceptance reveals.
pub data Contact { address: Address, phone: Phone }

pub type Status = waiting | accepted | declined | withdrawn

// A room's id and a seeker's, so that the two never have more than one request between them.
pub type Pairing = (Text, Text)

pub data Request { message: Description, status: Status, asked_at: Moment }

pub data RequestIndexes { seeker: store.Index<Text> }

pub RequestIndexes is store.Indexes<Pairing, Request> {
  fn add_keys(edit self, pairing: Pairing, _request: Request) { @seeker.add(pairing.1) }
}

pub data HiddenIndexes { seeker: store.Index<Text> }

pub HiddenIndexes is store.Indexes<Pairing, Moment> {
  fn add_keys(edit self, pairing: Pairing, _hidden_at: Moment) { @seeker.add(pairing.1) }
}

// The three scholars, in the order in which play goes round the table.
pub const seat_count = 3

pub table Seat | title: Str | next: Seat {
  you          | "You"      | :okoro
  okoro        | "Okoro"    | :vance
  vance        | "Vance"    | :you
}

pub const rivals: List<Seat> = [:okoro, :vance]

// The order in which the cards are shown when this seat leads.
pub fn Seat.order_of_play(self) -> List<Seat> { [self, @next, @next.next] }

pub table Seat.plays_before_you(self, leader: Seat) -> Bool {
  :okoro | :okoro           => true
  :vance | :okoro or :vance => true
  _      | _                => false
}

// One of something for each scholar.
pub data BySeat<T> { you: T, okoro: T, vance: T }

pub fn by_seat<T>(make: fn(Seat) -> T) -> BySeat<T> {
  BySeat { you: make(:you), okoro: make(:okoro), vance: make(:vance) }
}

pub fn BySeat.at(self, seat: Seat) -> edit T {
  match seat {
    :you => @you
    :okoro => @okoro
    :vance => @vance
  }
}

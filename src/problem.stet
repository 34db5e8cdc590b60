// Says why the package refused a call.

pub type Problem =
  | duplicate_filter(Text)
  | unknown_filter(Text)
  | duplicate_hotel(Int)
  | unknown_hotel(Int)
  | unknown_offer(hotel: Int, id: Int)
  | wrong_cursor

pub Problem is Shown {
  fn text(self) -> Text {
    match self {
      :duplicate_filter(name) => "there are two filters named {name}"
      :unknown_filter(name) => "there's no filter named {name}"
      :duplicate_hotel(id) => "hotel {id} has already been added"
      :unknown_hotel(id) => "hotel {id} has to be added before its offers"
      :unknown_offer(hotel, id) => "hotel {hotel} has no offer {id}"
      :wrong_cursor => "the cursor is damaged, or is for another query or other offers"
    }
  }
}

// Says which change in a batch was the first to fail, counting from 0, and why.
pub data Refusal { position: Size, problem: Problem }

pub Refusal is Shown {
  fn text(self) -> Text {
    // The problem's own words for an unknown hotel only suit adding an offer.
    why = if @problem is :unknown_hotel(id) { "there's no hotel {id}" } else { "{@problem}" }
    "the batch was refused at changes[{@position}]: {why}"
  }
}

// Says why the package refused a call.

pub type Problem =
  | duplicate_filter(Text)
  | unknown_filter(Text)
  | duplicate_hotel(Int)
  | unknown_hotel(Int)
  | wrong_cursor

pub Problem is Shown {
  fn text(self) -> Text {
    match self {
      :duplicate_filter(name) => "there are two filters named {name}"
      :unknown_filter(name) => "there's no filter named {name}"
      :duplicate_hotel(id) => "hotel {id} has already been added"
      :unknown_hotel(id) => "hotel {id} has to be added before its offers"
      :wrong_cursor => "the cursor is damaged, or is for another query or other offers"
    }
  }
}

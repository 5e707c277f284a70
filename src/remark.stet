// What the café is saying to the player, and how long it goes on saying it.

// A new remark replaces the whole of the old one. Until then, its case says how long it lasts.
pub type Remark =
  | lasting(Text)                         // it stays through commands that have nothing to say
  | brief(Text)                           // any command could make it false, so it goes at the next
  | advised(message: Text, advice: Text)  // a lasting message, over brief advice that may be empty

// Takes away whatever is brief. Each command begins with this.
pub fn Remark.expire(edit self) {
  match self {
    :lasting(_) => {}
    :brief(_) => self = :lasting("")
    :advised(message, _) => self = :lasting(message)
  }
}

pub fn Remark.text(self) -> Text {
  match self {
    :lasting(message) | :brief(message) => message
    :advised(message, advice) => if advice.is_empty() { message } else { "{message}\n{advice}" }
  }
}

test "only the lasting part of a remark is left after a command" {
  (said, before, after) = each(
    (Remark.lasting("Click!"), "Click!", "Click!"),
    (Remark.brief("Winding…"), "Winding…", ""),
    (Remark.advised("It's covered.", "Press o."), "It's covered.\nPress o.", "It's covered."),
    (Remark.advised("It's sound.", ""), "It's sound.", "It's sound."),
  )
  var remark = said
  expect remark.text() == before
  remark.expire()
  expect remark.text() == after
}

// The hours that one zone has to keep to, as well as the permitted ones.
import ./hours { Window }

pub type OwnHours { pub readonly windows: List<Window> }

pub OwnHours is FromText {
  misfit = "must be hours such as 22:00-05:00 or Mon-Fri 22:00-05:00; Sat Sun 19:00-07:00"

  fn read(text: Str) -> OwnHours? {
    var windows = List<Window>()
    for part in text.split(';') { windows.push(try Window.read(part)) }
    OwnHours { windows }
  }
}

pub OwnHours is Shown {
  fn text(self) -> Text { hours.list_text(@windows) }
}

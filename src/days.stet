// The day on which a section takes effect.
import time { Date }

// A day that's still to be appointed comes after every date.
pub type Day = on(Date) | by_order

pub Day is Shown, FromText {
  misfit = `must be a date or "by order"`

  fn text(self) -> Text {
    if self is :on(date) { "{date}" } else { "by order" }
  }

  fn read(text: Str) -> Day? {
    if text == "by order" { :by_order } else { :on(try Date.read(text)) }
  }
}

pub fn Day.has_come_by(self, today: Date) -> Bool { self is :on(date) and date <= today }

pub fn Day.is_before(self, other: Day) -> Bool { self is :on(date) and not other.has_come_by(date) }

// The order of days, for claims. One that's to be appointed is in a month after all others.
pub spec fn rank(day: Day) -> (Int, Int, Int) {
  if day is :on(date) { (date.year, date.month, date.day) } else { (9999, 13, 1) }
}

// One customer's order of one product on one day.
import ./days { Day, Weekday, sunday, weekday_of }
import ./entry { Count, Opening, Week, empty_week }

pub data Order {
  week: Week = empty_week,
  once: Count? = none,
  is_paused: Bool = false,
  opening: Opening = :as_usual,
  is_discontinued: Bool = false,
}

// What decides an order's quantity.
pub type Reason = weekly | once | paused | closed | like_sunday | discontinued

pub fn Order.reason(self) -> Reason {
  if @is_discontinued { return :discontinued }
  if @once is not none { return :once }
  if @is_paused { return :paused }
  match @opening {
    :as_usual => :weekly
    :closed => :closed
    :like_sunday => :like_sunday
  }
}

// Which of the pattern's numbers this day goes by.
pub fn Order.weekday(self, day: Day) -> Weekday {
  if @opening == :like_sunday { sunday } else { weekday_of(day) }
}

// What the customer would get without a one-time change.
pub fn Order.usual(self, day: Day) -> Count {
  if @is_discontinued or @is_paused or @opening == :closed { return 0 }
  @week[@weekday(day)]
}

pub fn Order.quantity(self, day: Day) -> Count {
  if @is_discontinued { 0 } else { @once else @usual(day) }
}

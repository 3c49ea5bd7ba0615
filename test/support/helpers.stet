// What the scripts in test/ share.
import refinery { Builder }
import refinery/partition { Partition }

pub data WrongAnswer { problem: Text }

WrongAnswer is Shown {
  fn text(self) -> Text { @problem }
}

// Splits one item at a time from one class, which is only quick if its other members cost nothing.
// Returns the number of classes.
pub fn peel(size: u32) -> Size {
  var classes = Partition(size)
  for item in 0..size {
    classes.mark(item)
    classes.split((_, _) => {})
  }

  classes.class_count()
}

// Each object links to the next, so each round splits just one from the rest.
pub fn chain(size: u32) -> Builder {
  var builder = Builder()
  for _ in 0..size { _ = builder.add("node") }
  for object in 1..size { builder.link(object - 1, "next", object) }
  builder
}

// Puts a number of minutes into words.

pub fn duration(minutes: Int) -> Text {
  claim if 0 <= minutes < 60 { result == "{minutes} min" }
  claim every hours: Size {
    every rest in 0..60 {
      if hours >= 1 and minutes == 60 * hours + rest {
        result == if rest == 0 { "{hours} h" } else { "{hours} h {rest} min" }
      }
    }
  }

  match (minutes / 60, minutes % 60) {
    (0, _) => "{minutes} min"
    (hours, 0) => "{hours} h"
    (hours, rest) => "{hours} h {rest} min"
  }
}

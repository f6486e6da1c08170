// Amounts and stretches of time.

pub type Ticks = Int where it >= 0

// The time from `start` up to, but not including, `end`.
pub data Span { start: Int, end: Int } where 0 <= end - start <= Int.max_value()

Span is Shown {
  fn text(self) -> Text { "{@start}..{@end}" }
}

pub fn Span.length(self) -> Ticks { @end - @start }

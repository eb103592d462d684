// The parts of a query that the advice, the trials and the track record share.
import error
import server/http
import ./money { Markup, Percent, Spread }

pub type Step = Percent where 0.01 <= it <= 150

// The markups to try.
pub data Range is http.Query { min_markup: Markup = 0, max_markup: Markup = 30, step: Step = 0.5 }

const max_markups = 301

pub fn Range.markups(self) -> List<Markup> {
  // A range is refused only if it's empty, or has room for a 302nd markup.
  claim succeeds == (0 <= @max_markup.units - @min_markup.units < 301 * @step.units)

  // They rise by `step` from the least, and stop only when the next would be too high.
  claim if succeeds {
    result.size > 0
      and result[result.size - 1] <= @max_markup
      and @max_markup.units < result[result.size - 1].units + @step.units
      and every at, markup in result { markup.units == @min_markup.units + at * @step.units }
  }

  error.check(@min_markup <= @max_markup, "`min_markup` is over `max_markup`", code: "empty_range")
  count = (@max_markup.units - @min_markup.units) / @step.units + 1
  error.check(count <= max_markups, "that's more than 301 markups", code: "too_many_markups")
  List.filled_by(count, i => Markup(@min_markup + @step * i))
}

// A spread to use in place of the firm's. An empty one gets 400.
pub data Override { spread: Spread? = none }
pub Override is http.Query { null_is_none = false }

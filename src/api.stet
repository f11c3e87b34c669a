// What the requests and replies of several routes have in common.
import error
import json { Json }
import sql { Row }
import server/http
import server/owned
import ./span { Span }

pub type Name = Text
  where not it.is_blank() and it.char_count() <= 100, "must have 1 to 100 characters"

// A list's `after` and `limit`, from the query string.
pub type Paging = owned.Wanted<200>

pub data Added { id: Int }
pub Added is Json
pub Added is Row

const year_10000 = Moment.from_seconds(253_402_300_800)

pub type Time = Moment where Moment.epoch() <= it < year_10000, "must be in the years 1970 to 9999"

// The `from` and `to` of a query string. Without them, it's about all time.
pub data Period { from: Time = Moment.epoch(), to: Time? }
pub Period is http.Query

pub fn Period.span(self) -> Span { nonempty_span(@from, @to) }

// Picks the assignments or supplies to list. A canceled one overlaps nothing, but people have to be
// able to find it, so it goes by its start.
pub fn Period.listed<T: sql.Named>(self) -> sql.Where<T> {
  span = @span()
  """
    during && tstzrange({span.starts_at}, {span.ends_at})
    or starts_at <@ tstzrange({span.starts_at}, {span.ends_at})
    """
}

pub fn nonempty_span(starts_at: Moment, ends_at: Moment?) -> Span {
  check_ends_after_start(starts_at, ends_at)
  Span { starts_at, ends_at }
}

pub fn check_ends_after_start(starts_at: Moment, ends_at: Moment?) {
  if ends_at is some(end) and end <= starts_at {
    fail error.bad_request("the end must be after the start")
  }
}

// A time that's left out stays as it was, and an end that's null is removed. The result may be
// empty, which is how a record that was made by mistake is canceled.
pub fn revised_span(span: Span, new_start: Moment?, new_end: Moment??) -> Span {
  if new_start is none and new_end is none { fail error.bad_request("give starts_at or ends_at") }

  revised = Span { starts_at: new_start else span.starts_at, ends_at: new_end else span.ends_at }
  if revised.ends_at is some(end) and end < revised.starts_at {
    fail error.bad_request("the end can't be before the start")
  }

  revised
}

// The library's usual reply, with a plainer reason where the database has refused a change.
pub fn error_reply(request: http.Request, failure: error.Error) -> http.Response {
  if failure.cause is :duplicate(constraint) and constraint == "one_kitchen_at_a_time" {
    overlap = error.conflict("a kitchen already supplies that stand then", code: "already_supplied")
    return http.json_errors(request, overlap)
  }

  http.json_errors(request, failure)
}

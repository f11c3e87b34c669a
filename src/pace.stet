// A long report mustn't hold up the registers whose requests share its core.
import error
import tasks

pub fn give_way() {
  if not tasks.yield_now() {
    fail error.stopped("the report was canceled or ran out of time")
  }
}

// Drives a batch as a caller would, beside a list of what's owed and the plain version.
import patter { Batch, Ticket, Token }
import ./helpers/short_sounds { ShortToken, small_voice }
import ./plain { Speaker }

type Line = Int where 0 <= it < 6
type Few = Int where 1 <= it <= 20
type Budget = Int where 0 <= it <= 8000

// A u8 picks one of the tickets so far, even one that's gone. Tokens are submitted several at a
// time, so that they outnumber the lanes.
type Step =
  | submit(ShortToken, Line, Few)
  | repeat(u8, Line)
  | move_cursor(Line)
  | set_budget(Budget?)
  | work(Few)
  | preview(u8)
  | collect(u8)
  | cancel(u8)
  | cancel_all

type Steps = List<Step> where it.size <= 24

data Order { ticket: Ticket, token: Token, owed: Token? }

test "all that isn't canceled is delivered once, as the plain version says it" (steps: Steps) {
  set_time_limit(120s)
  voice = small_voice()
  speaker = Speaker.new(voice)
  var batch = Batch.new(voice), orders = List<Order>()
  for step in steps {
    match step {
      :submit(short, line, count) => for n in 0..count {
        token = Token { ..short.token(), depth: n, speed: short.speed + 40 * n }
        orders.push(Order { ticket: batch.submit(token, line), token, owed: token })
      }
      :repeat(pick, line) => if not orders.is_empty() {
        token = orders[Int(pick) % orders.size].token
        orders.push(Order { ticket: batch.submit(token, line), token, owed: token })
      }
      :move_cursor(line) => batch.move_cursor(line)
      :set_budget(samples) => batch.set_budget(samples.map(count => Size(count)))
      :work(frames) => batch.work(frames)
      :preview(pick) => if not orders.is_empty() {
        order = orders[Int(pick) % orders.size]
        expect batch.preview(order.ticket) == order.owed.map(token => speaker.speak(token))
      }
      :collect(pick) => if not orders.is_empty() {
        edit order = orders[Int(pick) % orders.size]
        owed = order.owed.take()
        expect batch.collect(order.ticket) == owed.map(token => speaker.speak(token))
      }
      :cancel(pick) => if not orders.is_empty() {
        edit order = orders[Int(pick) % orders.size]
        batch.cancel(order.ticket)
        order.owed = none
      }
      :cancel_all => {
        batch.cancel_all()
        for edit order in orders { order.owed = none }
      }
    }

    expect orders.all(order => batch.has(order.ticket) == (order.owed is not none))
  }

  for order in orders {
    expect batch.collect(order.ticket) == order.owed.map(token => speaker.speak(token))
  }

  expect batch.is_idle()
}

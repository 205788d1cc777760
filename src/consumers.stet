// How far each consumer has acknowledged the feed.
import server/store
import ./rejection { Rejection }
import ./scan { is_name }

const max_consumers = 10_000

pub type Consumer = Text where is_name(it)

pub type Consumers { positions: store.Table<Consumer, Size> = store.Table() }

pub Consumers is store.Tables

pub fn Consumers.new() -> Consumers { Consumers {} }

pub spec fn Consumers.has_room_for(self, consumer: Consumer) -> Bool {
  @positions.row(consumer) is not none or @positions.size() < max_consumers
}

// The last position that the consumer has acknowledged. A new one starts before the first event.
pub fn Consumers.position(self, consumer: Consumer) -> Size { @positions.get(consumer) else 0 }

// Acknowledges every event up to `position`, and returns where the consumer now is. A late or
// repeated acknowledgment changes nothing.
pub fn Consumers.acknowledge(edit self, consumer: Consumer, position: Size, feed_size: Size) -> Size
    fails Rejection {
  claim if succeeds {
    result == max(position, (old self).position(consumer)) and @position(consumer) == result
  }

  claim if position > feed_size {
    fails :ahead
  } else if position == 0 or (old self).has_room_for(consumer) {
    succeeds
  } else {
    fails :full
  }

  claim every other: Consumer {
    if fails or other != consumer { @position(other) == (old self).position(other) }
  }

  if position > feed_size { fail Rejection.ahead }
  if position <= @position(consumer) { return @position(consumer) }
  if @positions.size() >= max_consumers and not @positions.has(consumer) { fail Rejection.full }
  @positions.put(consumer, position)
  position
}

// Whether this change has moved no consumer back, and none past the end of the feed.
pub fn Consumers.only_move_on_from(self, before: Consumers, feed_size: Size) -> Bool {
  @positions.all_changes(before.positions, (_, was, now) => {
    now is some(position) and (was else 0) <= position <= feed_size
  })
}

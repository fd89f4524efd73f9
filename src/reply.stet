// What the server sends: one JSON object on each line. Everything here counts from 1, as weavers
// do.
import json { Json }
import ./setup { Setup }

pub type Reply = draft(Draft) | error(Error)
pub Reply is Json { tag = :member("reply") }

pub data Draft { id: Text, setup: Instructions }
pub data Error { id: Text?, message: Text }

pub fn Reply.line(self) -> Text { "{json.encode(self)}\n" }

// A setup as a weaver reads it.
pub data Instructions {
  shafts: Int,
  pedals: Int,
  threading: List<Int>,
  tie_up: List<Text>,
  pedal_order: List<Int>,
}

pub fn Instructions.of(setup: Setup) -> Instructions {
  Instructions {
    shafts: setup.shafts(),
    pedals: setup.pedals(),
    threading: setup.threading.map(shaft => shaft + 1),
    tie_up: setup.tie_up.picture(),
    pedal_order: setup.pedal_order.map(pedal => pedal + 1),
  }
}

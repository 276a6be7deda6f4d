// The stock parts that the sample machines share.
import ../rules/design { Item, Name }
import ../rules/drafting { cone, fastener, hex, part, repeated, tube }
import ../rules/shape { Length }

// A bolt or a screw is placed by the underside of its head.
pub fn bolt(name: Name, thread: Length, length: Length, tool: Name) -> Item {
  shapes = [tube(-length, length, thread), hex(0, thread * 0.7, thread * 1.8)]
  fastener(name, thread_size(thread, length), tool, shapes)
}

pub fn screw(name: Name, thread: Length, length: Length, tool: Name) -> Item {
  (head, half) = (thread * 2, thread * 0.35)
  shapes = [tube(-length, length, thread), tube(0, half, head), cone(half, half, head, head * 0.7)]
  fastener(name, thread_size(thread, length), tool, shapes)
}

fn thread_size(thread: F64, length: F64) -> Text { "M{thread.to_fixed(0)} × {length.to_fixed(0)}" }

pub fn circlip(bore: Length) -> Item {
  fastener("Circlip", "{bore.to_fixed(0)} mm", "Circlip pliers", [tube(0, 1.2, bore + 5, bore)])
}

pub fn bearing(code: Str, bore: Length, width: Length, length: Length) -> Item {
  ball = (width - bore) / 4
  shapes = [
    tube(0, length, width, width - ball),
    repeated(:balls, 11, tube((length - ball) / 2, ball, width - ball)),
    tube(0, length, bore + ball, bore),
  ]

  size = "{code}, {bore.to_fixed(0)} × {width.to_fixed(0)} × {length.to_fixed(0)} mm"
  part("Ball bearing", :steel, shapes, tools: ["Bearing puller"], size: size)
}

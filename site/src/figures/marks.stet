// The shapes that stand for ports.
import ../rules/naming
import ../rules/ports { Mark, Port }

// Each is about 20 across, and centred on the origin.
table outline(mark: Mark) -> Literal {
  :disc     => "M-9 0a9 9 0 1 0 18 0a9 9 0 1 0-18 0z"
  :triangle => "M0-9.5 10 8H-10z"
  :square   => "M-8-8H8V8H-8z"
  :diamond  => "M0-10 9 0 0 10-9 0z"
  :star     => "M0-10 2.7-2.8 10-2.5 4.3 2.2 6.2 9.5 0 5.3-6.2 9.5-4.3 2.2-10-2.5-2.7-2.8z"
  :cross    => "M-3-9H3V-3H9V3H3V9H-3V3H-9V-3H-3z"
}

// A mark inside a drawing.
pub view Symbol(mark: Mark, x: Int, y: Int, size: Int) {
  <path
    d={outline(mark)}
    data-mark={mark.name}
    transform="translate({x} {y}) scale({F64(size) / 20.0})"
    fill={mark.ink}
    stroke="none"
  />
}

// A mark in a line of text.
pub view Flag(mark: Mark) {
  <svg class="flag" viewBox="0 0 30 22" aria-hidden="true">
    <rect x="0.5" y="0.5" width="29" height="21" fill={mark.tint} stroke={mark.ink}/>
    <Symbol mark={mark} x={15} y={11} size={14}/>
  </svg>
}

pub view MarkAndName(port: Port) {
  <span class="port-name"><Flag mark={port.mark}/>{naming.beside_mark(port)}</span>
}
